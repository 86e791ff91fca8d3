part of shape

spec fn weighted_reach(corners: [Corner], weights: [Size], axis: Axis) -> Int {
  weighted_x(corners, weights) * axis.x + weighted_y(corners, weights) * axis.y
}

// If every corner of `a` is before every corner of `b`, then so are their averages.
proof fn averages_keep_order(a: Shape, b: Shape, in_a: [Size], in_b: [Size], axis: Axis) {
  require is_before(a, b, axis)
  require in_a.size == a.corners.size, in_b.size == b.corners.size
  require in_a.sum() == in_b.sum() > 0
  claim weighted_reach(a.corners, in_a, axis) < weighted_reach(b.corners, in_b, axis)

  last = farthest(a.corners, axis)
  edge = reach(a.corners[last], axis)
  average_is_at_most(a.corners, in_a, axis, edge)
  average_is_at_least(b.corners, in_b, axis, edge + 1)
}

proof fn average_is_beyond(a: Shape, b: Shape, in_a: [Size], axis: Axis) {
  require is_before(b, a, axis)
  require in_a.size == a.corners.size, in_a.sum() > 0
  claim not b.surrounds(a.average(in_a))

  edge = reach(b.corners[farthest(b.corners, axis)], axis)
  average_is_at_least(a.corners, in_a, axis, edge + 1)
  prove every corner in b.corners { not reaches_past(corner, a.average(in_a), axis) }
}

// The position of the corner that reaches farthest.
spec fn farthest(corners: [Corner], axis: Axis) -> Int {
  require corners.size > 0
  claim 0 <= result < corners.size
  claim every corner in corners { reach(corner, axis) <= reach(corners[result], axis) }

  last = corners.size - 1
  if last == 0 { return 0 }
  best = farthest(corners[..last], axis)
  if reach(corners[best], axis) < reach(corners[last], axis) { last } else { best }
}

proof fn average_is_at_most(corners: [Corner], weights: [Size], axis: Axis, limit: Int) {
  require weights.size == corners.size
  require every corner in corners { reach(corner, axis) <= limit }
  claim weighted_reach(corners, weights, axis) <= limit * weights.sum()

  if corners.size > 0 { average_is_at_most(corners[1..], weights[1..], axis, limit) }
}

proof fn average_is_at_least(corners: [Corner], weights: [Size], axis: Axis, limit: Int) {
  require weights.size == corners.size
  require every corner in corners { reach(corner, axis) >= limit }
  claim weighted_reach(corners, weights, axis) >= limit * weights.sum()

  if corners.size > 0 { average_is_at_least(corners[1..], weights[1..], axis, limit) }
}
