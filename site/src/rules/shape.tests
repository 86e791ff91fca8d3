fn shape(points: [(Coordinate, Coordinate)]) -> Shape {
  Shape { corners: points.map(((x, y)) => Corner { x, y }) }
}

fn square(x: Coordinate, y: Coordinate, side: Coordinate) -> Shape {
  shape([(x, y), (x + side, y), (x + side, y + side), (x, y + side)])
}

test "squares are apart only if there's a gap between them" {
  expect are_apart(square(0, 0, 10), square(11, 0, 10))
  expect not are_apart(square(0, 0, 10), square(10, 0, 10))
  expect not are_apart(square(0, 0, 10), square(9, 9, 10))
  expect not are_apart(square(0, 0, 10), square(4, 4, 2))
}

test "a tilted box can sit close by a square's corner" {
  near = shape([(15, 6), (24, 15), (15, 24), (6, 15)])
  touching = shape([(15, 5), (25, 15), (15, 25), (5, 15)])
  expect are_apart(square(0, 0, 10), near) and are_apart(near, square(0, 0, 10))
  expect not are_apart(square(0, 0, 10), touching)
}

test "bars that cross overlap, though neither has a corner in the other" {
  across = shape([(0, 4), (10, 4), (10, 6), (0, 6)])
  down = shape([(4, 0), (6, 0), (6, 10), (4, 10)])
  expect not are_apart(across, down)
}

test "a shape may touch the frame, but not cross it" {
  expect square(0, 0, 10).is_within(10, 10)
  expect not square(-1, 0, 10).is_within(20, 20) and not square(0, -1, 10).is_within(20, 20)
  expect not square(0, 0, 10).is_within(9, 20) and not square(0, 0, 10).is_within(20, 9)
}

type Small = Int where -12 <= it <= 12
data Triangle { a: (Small, Small), b: (Small, Small), c: (Small, Small) }

fn turn(from: Corner, to: Corner, point: Corner) -> Int {
  (to.x - from.x) * (point.y - from.y) - (to.y - from.y) * (point.x - from.x)
}

fn holds(triangle: [Corner], point: Corner) -> Bool {
  turns = List.filled_by(3, i => turn(triangle[i], triangle[(i + 1) % 3], point))
  turns.all(it => it >= 0) or turns.all(it => it <= 0)
}

// Two triangles meet if one holds a corner of the other, or if two of their edges cross.
fn meet(one: [Corner], other: [Corner]) -> Bool {
  for i in 0..3 {
    if holds(one, other[i]) or holds(other, one[i]) { return true }
    for j in 0..3 {
      (p, q, r, s) = (one[i], one[(i + 1) % 3], other[j], other[(j + 1) % 3])
      if turn(p, q, r) * turn(p, q, s) < 0 and turn(r, s, p) * turn(r, s, q) < 0 { return true }
    }
  }

  false
}

test "triangles are apart just when they don't meet" (first: Triangle, second: Triangle) {
  one = shape([first.a, first.b, first.c])
  other = shape([second.a, second.b, second.c])
  if [one, other].any(it => turn(it.corners[0], it.corners[1], it.corners[2]) == 0) { return }
  expect are_apart(one, other) == not meet(one.corners, other.corners)
}
