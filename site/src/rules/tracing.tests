import ./curve { Curve }
import ./samples { at }

test "a wobbly stroke becomes a few even points, from its start to its end" {
  stroke = List.filled_by(301, i => Point { x: 100.0 + F64(i) * 2.0, y: 300.0 + F64(i % 2) * 0.4 })
  expect from_stroke(stroke)
    == some([at(100, 300), at(250, 300), at(400, 300), at(550, 300), at(700, 300)])
}

test "a tap isn't a path, and a long scribble that leaves the frame still is" {
  expect from_stroke([Point { x: 5.0 }]) is none
  expect from_stroke([Point { x: 5.0 }, Point { x: 30.0 }]) is none
  scribble = List.filled_by(99, i => Point { x: F64(i % 2) * 3000.0 - 500.0, y: F64(i) * 9.0 })
  expect from_stroke(scribble)?.size == max_points
}

type Wobble = Int where -30 <= it <= 30

test "a stroke is a path only if it gets 20 px from its start, and then so does the path" (
  wobbles: List<(Wobble, Wobble)>,
  is_closed: Bool,
) {
  start = Point { x: 400.0, y: 300.0 }
  visited = wobbles.map(((x, y)) => start + Point { x: F64(x), y: F64(y) })
  stroke = [start] + visited + if is_closed { [start] } else { List<Point>() }
  goes_far = wobbles.any(((x, y)) => x * x + y * y >= 400)
  match from_stroke(stroke) {
    some(path) => {
      expect goes_far and path[0] == at(400, 300)
      expect path.any(pixel => (pixel.point() - start).length() >= 19.0)
    }
    none => expect not (goes_far and is_closed)
  }
}

fn curve_of(stroke: [Point]) -> Curve {
  path = from_stroke(stroke) else panic("it isn't a slip")
  Curve.through(path.map(pixel => pixel.point()))
}

// Whether two people can walk the stroke and its path from start to end, never turning back and
// never more than 15 px apart. It tries every way, in steps of 3 px or less.
fn is_followed(stroke: [Point]) -> Bool {
  var drawn: List<Point> = [stroke[0]]
  for i in 1..stroke.size {
    steps = ((stroke[i] - stroke[i - 1]).length() / 3.0).ceil().to_int() else panic("it's finite")
    for n in 1..=steps {
      drawn.push(stroke[i - 1].mixed(stroke[i], F64(n) / F64(steps)))
    }
  }

  curve = curve_of(stroke)
  last = (curve.length() / 3.0).ceil().to_int() else panic("it's finite")
  on_path = List.filled_by(last + 1, i => curve.at(3.0 * F64(i)).position)

  // The places on the path where one can be while the other is at this place of the stroke.
  var places: List<Int> = [0]
  for point in drawn {
    var next = List<Int>()
    for place in places {
      var to = max(place, (next.last() else -1) + 1)
      while to <= last and (to <= place + 1 or next.last() == to - 1) {
        if (on_path[to] - point).length() <= 15.0 { next.push(to) }
        to += 1
      }
    }

    places = next
  }

  places.has(last)
}

type Waves = Int where 1 <= it <= 9
type Height = Int where 0 <= it <= 100
type Tremble = Int where 0 <= it <= 3

test "waves are followed, though the hand trembles" (
  waves: Waves,
  height: Height,
  tremble: Tremble,
) {
  set_time_limit(120s)
  expect is_followed(List.filled_by(241, i => Point {
    x: 40.0 + 5.0 * F64(i),
    y: 300.0
      + F64(height) / 2.0 * Point.toward(1.5 * F64(i * waves)).y
      + F64(tremble * (i % 3 - 1)),
  }))
}

type Radius = Int where 15 <= it <= 350
type Degrees = Int where 180 <= it <= 720

test "an arc or a ring of any size is followed, whichever way it turns" (
  radius: Radius,
  start: Degrees,
  sweep: Degrees,
  is_clockwise: Bool,
) {
  set_time_limit(120s)
  turn = F64(if is_clockwise { sweep } else { -sweep })
  expect is_followed(List.filled_by(101, i => {
    Point { x: 640.0, y: 360.0 } + Point.toward(F64(start) + turn * F64(i) / 100.0) * F64(radius)
  }))
}

type Corners = List<Pixel> where 2 <= it.size <= 8

test "any stroke is followed unless its path has all 24 points, and one sharp corner always is" (
  corners: Corners,
) {
  set_time_limit(120s)
  stroke = corners.map(pixel => pixel.point())
  path = from_stroke(stroke) else return
  expect path[0] == corners[0] and path.last() == corners.last()
  expect is_followed(stroke) or (path.size == 24 and corners.size > 3)
}

test "a tremble along a level stroke doesn't bend its path, however often the pointer reports" {
  (gap, tremble) = (each(1, 2, 5, 10), each(1, 2, 3))
  stroke = List.filled_by(600 / gap + 1, i => {
    Point { x: F64(100 + gap * i), y: F64(300 + tremble * (2 * (i % 2) - 1)) }
  })

  expect (from_stroke(stroke)?.size else 99) <= 6
  curve = curve_of(stroke)
  for along in 0..=600 by 20 { expect curve.at(F64(along)).direction.degrees().abs() <= 4.0 }
}
