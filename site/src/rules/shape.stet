// Convex shapes, and the test of whether two of them are apart. The coordinates are whole numbers,
// so the test is exact and no rounding can hide an overlap.
part proofs/shape

// Coordinates are in hundredths of a pixel.
pub const units_per_pixel = 100

// This is 100,000 pixels, which is far outside any thumbnail. It keeps every product small enough
// for a browser to work out quickly.
pub const max_coordinate = 10_000_000

pub type Coordinate = Int where -max_coordinate <= it <= max_coordinate
pub data Corner { x: Coordinate, y: Coordinate }

// A shape covers its corners and everything between them.
pub data Shape { corners: List<Corner> } where corners.size > 0

pub type Offset = Int where -2 * max_coordinate <= it <= 2 * max_coordinate
pub type Reach = Int where -(1 << 50) <= it <= 1 << 50

// A direction to look along. Its length doesn't matter.
pub data Axis { x: Offset, y: Offset }

// Whether there's a gap between two shapes. Shapes that only touch aren't apart.
pub fn are_apart(a: Shape, b: Shape) -> Bool {
  claim if result {
    any axis: Axis { is_before(a, b, axis) or is_before(b, a, axis) }
  }

  // Most pairs are far from each other, and the first two axes settle those quickly.
  has_gap_along(a, b, Axis { x: 1, y: 0 })
    or has_gap_along(a, b, Axis { x: 0, y: 1 })
    or has_gap_beside_an_edge(a, b)
    or has_gap_beside_an_edge(b, a)
}

// Whether all of the shape is in the rectangle from (0, 0) to (width, height).
pub fn Shape.is_within(self, width: Int, height: Int) -> Bool {
  @corners.all(corner => 0 <= corner.x <= width and 0 <= corner.y <= height)
}

// Whether all of `a` comes before any of `b`, along this axis.
spec fn is_before(a: Shape, b: Shape, axis: Axis) -> Bool {
  every p in a.corners {
    every q in b.corners { reach(p, axis) < reach(q, axis) }
  }
}

fn has_gap_beside_an_edge(a: Shape, b: Shape) -> Bool {
  claim if result {
    any axis: Axis { is_before(a, b, axis) or is_before(b, a, axis) }
  }

  for i, from in a.corners {
    to = a.corners[(i + 1) % a.corners.size]
    axis = Axis { x: to.y - from.y, y: from.x - to.x }

    // Two corners from opposite sides of `a` rule out most axes, without a look at all the others.
    near = reach(from, axis)
    far = reach(a.corners[(i + 1 + a.corners.size / 2) % a.corners.size], axis)
    (low, high) = projection(b, axis)
    if low <= max(near, far) and min(near, far) <= high { continue }
    if has_gap_along(a, b, axis) { return true }
  }

  false
}

fn has_gap_along(a: Shape, b: Shape, axis: Axis) -> Bool {
  claim if result { is_before(a, b, axis) or is_before(b, a, axis) }

  (a_low, a_high) = projection(a, axis)
  (b_low, b_high) = projection(b, axis)
  a_high < b_low or b_high < a_low
}

// The stretch of the axis that the shape covers.
fn projection(shape: Shape, axis: Axis) -> (Reach, Reach) {
  claim every corner in shape.corners { result.0 <= reach(corner, axis) <= result.1 }

  var low = reach(shape.corners[0], axis), high = low
  for corner in shape.corners {
    here = reach(corner, axis)
    low = min(low, here)
    high = max(high, here)
  }

  (low, high)
}

pub fn reach(corner: Corner, axis: Axis) -> Reach { corner.x * axis.x + corner.y * axis.y }

// A point of a shape is a weighted average of its corners. This says that no point of one shape is
// a point of the other, and knows nothing of axes. Two averages can always be given the same total.
pub proof fn apart_shapes_share_no_point(a: Shape, b: Shape, in_a: [Size], in_b: [Size]) {
  require are_apart(a, b)
  require in_a.size == a.corners.size, in_b.size == b.corners.size
  require in_a.sum() == in_b.sum() > 0
  claim weighted_x(a.corners, in_a) != weighted_x(b.corners, in_b)
    or weighted_y(a.corners, in_a) != weighted_y(b.corners, in_b)

  prove every axis: Axis {
    if is_before(a, b, axis) or is_before(b, a, axis) {
      weighted_x(a.corners, in_a) != weighted_x(b.corners, in_b)
        or weighted_y(a.corners, in_a) != weighted_y(b.corners, in_b)
    }
  } by {
    if is_before(a, b, axis) {
      averages_keep_order(a, b, in_a, in_b, axis)
    } else {
      averages_keep_order(b, a, in_b, in_a, axis)
    }
  }
}

// The point (x / scale, y / scale), which may lie between whole coordinates.
pub spec data Spot { x: Int, y: Int, scale: Int } where scale > 0

// A point of a shape, given by a weight for each of its corners.
pub spec fn Shape.average(self, weights: [Size]) -> Spot {
  require weights.sum() > 0

  Spot { x: weighted_x(@corners, weights), y: weighted_y(@corners, weights), scale: weights.sum() }
}

// Whether a spot is among the shape's corners: whichever way you look, one reaches at least as far.
pub spec fn Shape.surrounds(self, spot: Spot) -> Bool {
  every axis: Axis {
    any corner in @corners { reaches_past(corner, spot, axis) }
  }
}

pub spec fn reaches_past(corner: Corner, spot: Spot, axis: Axis) -> Bool {
  spot.x * axis.x + spot.y * axis.y <= reach(corner, axis) * spot.scale
}

// If two shapes are apart, no point of the first is among the corners of the second.
pub proof fn apart_shape_surrounds_no_point(a: Shape, b: Shape, in_a: [Size]) {
  require are_apart(a, b)
  require in_a.size == a.corners.size, in_a.sum() > 0
  claim not b.surrounds(a.average(in_a))

  // One shape is before the other along some axis, and the reverse axis swaps them.
  prove every axis: Axis {
    if is_before(a, b, axis) { not b.surrounds(a.average(in_a)) }
  } by {
    average_is_beyond(a, b, in_a, Axis { x: -axis.x, y: -axis.y })
  }
}

spec fn weighted_x(corners: [Corner], weights: [Size]) -> Int {
  if corners.is_empty() or weights.is_empty() { return 0 }
  corners[0].x * weights[0] + weighted_x(corners[1..], weights[1..])
}

spec fn weighted_y(corners: [Corner], weights: [Size]) -> Int {
  if corners.is_empty() or weights.is_empty() { return 0 }
  corners[0].y * weights[0] + weighted_y(corners[1..], weights[1..])
}
