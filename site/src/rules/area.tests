import ./samples { area_between }
import ./shape { are_apart }

fn speck(point: Point) -> Shape { Shape { corners: [corner_at(point)] } }

test "a box's shape is just the box" {
  box = Area { kind: :box, left: 10, top: 20, right: 110, bottom: 70 }
  expect box.shape().corners.map(it => (it.x, it.y))
    == [(1000, 2000), (11000, 2000), (11000, 7000), (1000, 7000)]
}

test "an oval's shape covers its whole rim, and little more" (a: Pixel, b: Pixel) {
  oval = area_between(:oval, a, b)
  shape = oval.shape()
  for degrees in 0..360 by 5 {
    direction = Point.toward(F64(degrees)) / 2.0
    to_rim = Point { x: direction.x * F64(oval.width()), y: direction.y * F64(oval.height()) }
    expect not are_apart(shape, speck(oval.center() + to_rim))
    expect are_apart(shape, speck(oval.center() + to_rim * 1.01))
  }
}

test "a point that isn't a number is never in the frame" {
  expect is_in_frame(speck(Point { x: 1280.0, y: 720.0 }))
  expect not is_in_frame(speck(Point { x: F64.nan() }))
  expect not is_in_frame(speck(Point { y: -1e30 }))
}
