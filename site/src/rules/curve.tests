import math { pi }

fn curve_through(points: [(F64, F64)]) -> Curve {
  Curve.through(points.map(((x, y)) => Point { x, y }))
}

test "two points make a straight line" {
  line = curve_through([(100.0, 100.0), (400.0, 500.0)])
  expect line.length().is_near(500.0, 1e-6)
  expect (line.at(100.0).position - Point { x: 160.0, y: 180.0 }).length() < 1e-6
  expect line.at(100.0).direction.degrees().is_near(53.13, 0.01)
}

test "three points of a circle make an arc of it" {
  arch = curve_through([(300.0, 500.0), (600.0, 200.0), (900.0, 500.0)])
  expect arch.length().is_near(300.0 * pi, 0.5)
  for tenth in 0..=10 {
    station = arch.at(arch.length() * F64(tenth) / 10.0)
    expect (station.position - Point { x: 600.0, y: 500.0 }).length().is_near(300.0, 0.2)
    expect station.direction.degrees().is_near(-90.0 + 18.0 * F64(tenth), 0.3)
  }
}

test "the curve bends about as much on one side of a point as on the other" {
  points = [(50.0, 520.0), (290.0, 440.0), (440.0, 235.0), (640.0, 165.0)]
  curve = curve_through(points)
  at = curve.stations[samples_per_piece].along
  before = turn(curve.at(at - 10.0).direction, curve.at(at).direction)
  after = turn(curve.at(at).direction, curve.at(at + 10.0).direction)
  expect (before / after).is_near(1.0, 0.15)
}

test "a distance that's off the curve gives the nearer end" {
  line = curve_through([(0.0, 0.0), (100.0, 0.0)])
  expect line.at(-5.0).position == Point {}
  expect line.at(500.0).position == Point { x: 100.0 }
}

type Few = Int where 0 <= it <= 3

test "points that repeat or double back still give a curve from the first to the last" (
  first: (Few, Few),
  second: (Few, Few),
  rest: List<(Few, Few)>,
) {
  points = ([first, second] + rest).map(((x, y)) => Point { x: F64(x), y: F64(y) } * 100.0)
  curve = Curve.through(points)
  expect (curve.at(0.0).position - points[0]).length() < 1e-6
  expect (curve.at(curve.length()).position - points[points.size - 1]).length() < 1e-6
  for tenth in 0..=10 {
    station = curve.at(curve.length() * F64(tenth) / 10.0)
    expect station.position.length().is_finite() and station.direction.degrees().is_finite()
  }
}
