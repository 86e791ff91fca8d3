part of area

proof fn covers_area(area: Area, outline: Shape, spot: Spot) {
  require area.holds(spot)
  require if area.kind == :oval {
    has_oval_corners(area, outline)
  } else {
    has_box_corners(area, outline)
  }

  claim outline.surrounds(spot)

  prove every axis: Axis {
    any corner in outline.corners { reaches_past(corner, spot, axis) }
  } by {
    if area.kind == :oval {
      index = facing(axis.x.abs() * 50 * area.width(), axis.y.abs() * 50 * area.height())
      oval_corner_reaches_past(area, spot, axis, index)
    } else {
      box_corner_reaches_past(area, spot, axis)
    }
  }
}

spec fn has_box_corners(area: Area, outline: Shape) -> Bool {
  every is_right: Bool {
    every is_below: Bool { outline.corners.has(box_corner(area, is_right, is_below)) }
  }
}

spec fn has_oval_corners(area: Area, outline: Shape) -> Bool {
  outline.corners.size == 32 and every i in 0..8 {
    outline.corners[i] == area.oval_corner(i, true, true)
      and outline.corners[15 - i] == area.oval_corner(i, false, true)
      and outline.corners[16 + i] == area.oval_corner(i, false, false)
      and outline.corners[31 - i] == area.oval_corner(i, true, false)
  }
}

spec fn box_corner(area: Area, is_right: Bool, is_below: Bool) -> Corner {
  Corner {
    x: 100 * if is_right { area.right } else { area.left },
    y: 100 * if is_below { area.bottom } else { area.top },
  }
}

proof fn box_corner_reaches_past(area: Area, spot: Spot, axis: Axis) {
  require area.kind != :oval, area.holds(spot)
  claim reaches_past(box_corner(area, axis.x >= 0, axis.y >= 0), spot, axis)
}

// The oval is a stretched circle, so this is the same fact about the circle and the rim.
proof fn oval_corner_reaches_past(area: Area, spot: Spot, axis: Axis, index: Size) {
  require area.kind == :oval, area.holds(spot)
  require index == facing(axis.x.abs() * 50 * area.width(), axis.y.abs() * 50 * area.height())
  claim reaches_past(area.oval_corner(index, axis.x >= 0, axis.y >= 0), spot, axis)

  corner = area.oval_corner(index, axis.x >= 0, axis.y >= 0)
  (middle_x, middle_y) = (50 * (area.left + area.right), 50 * (area.top + area.bottom))
  (x_radius, y_radius) = (50 * area.width(), 50 * area.height())
  (x, y) = (spot.x - middle_x * spot.scale, spot.y - middle_y * spot.scale)
  (out_x, out_y) = ((corner.x - middle_x).abs(), (corner.y - middle_y).abs())
  stretched_rim_reaches_past(
    x,
    y,
    spot.scale,
    x_radius,
    y_radius,
    axis.x,
    axis.y,
    rim[index].0,
    rim[index].1,
    out_x,
    out_y,
  )
  prove axis.x.abs() * out_x == axis.x * (corner.x - middle_x)
  prove axis.y.abs() * out_y == axis.y * (corner.y - middle_y)
}

proof fn stretched_rim_reaches_past(
  x: Int,
  y: Int,
  scale: Int,
  x_radius: Int,
  y_radius: Int,
  a: Int,
  b: Int,
  c: Int,
  s: Int,
  out_x: Int,
  out_y: Int,
) {
  require scale > 0, x_radius > 0, y_radius > 0
  require squared(x * y_radius) + squared(y * x_radius) <= squared(x_radius * y_radius * scale)
  require faces(c, s, a.abs() * x_radius, b.abs() * y_radius)
  require c * x_radius <= rim_radius * out_x, s * y_radius <= rim_radius * out_y
  claim x * a + y * b <= (a.abs() * out_x + b.abs() * out_y) * scale

  dot = a.abs() * x_radius * c + b.abs() * y_radius * s
  far = a.abs() * out_x + b.abs() * out_y
  facing_corner_is_far(c, s, a.abs() * x_radius, b.abs() * y_radius)
  product_grows(dot, dot, rim_radius * far, rim_radius * far)
  dot_is_at_most_lengths(
    x * y_radius,
    y * x_radius,
    x_radius * y_radius * scale,
    a * x_radius,
    b * y_radius,
    far,
  )
}

// Whether the corner (c, s) is within a slope of a tenth of the direction (a, b), and is far enough
// out to make up for that.
spec fn faces(c: Int, s: Int, a: Int, b: Int) -> Bool {
  10 * (a * s - b * c).abs() <= a * c + b * s
    and 100 * (c * c + s * s) >= 101 * rim_radius * rim_radius
}

spec fn facing(a: Int, b: Int) -> Size {
  require a >= 0, b >= 0
  claim result < rim.size and faces(rim[result].0, rim[result].1, a, b)

  if faces(rim[0].0, rim[0].1, a, b) { return 0 }
  if faces(rim[1].0, rim[1].1, a, b) { return 1 }
  if faces(rim[2].0, rim[2].1, a, b) { return 2 }
  if faces(rim[3].0, rim[3].1, a, b) { return 3 }
  if faces(rim[4].0, rim[4].1, a, b) { return 4 }
  if faces(rim[5].0, rim[5].1, a, b) { return 5 }
  if faces(rim[6].0, rim[6].1, a, b) { return 6 }
  7
}

// Along (a, b), a corner that faces that way is at least the rim's radius from the middle.
proof fn facing_corner_is_far(c: Int, s: Int, a: Int, b: Int) {
  require faces(c, s, a, b)
  claim squared(rim_radius) * (squared(a) + squared(b)) <= squared(a * c + b * s)

  (dot, cross) = (a * c + b * s, a * s - b * c)

  // The two make up the whole length, and `cross` takes at most a hundredth of `dot`'s share.
  prove squared(dot) + squared(cross) == (c * c + s * s) * (a * a + b * b)
  product_grows(10 * cross.abs(), 10 * cross.abs(), dot, dot)
}

// This is the Cauchy-Schwarz inequality.
proof fn dot_is_at_most_lengths(x: Int, y: Int, first: Int, a: Int, b: Int, second: Int) {
  require first >= 0, squared(x) + squared(y) <= squared(first)
  require second >= 0, squared(a) + squared(b) <= squared(second)
  claim x * a + y * b <= first * second

  prove squared(x * a + y * b) + squared(x * b - y * a) == (x * x + y * y) * (a * a + b * b)

  product_grows(x * x + y * y, a * a + b * b, squared(first), squared(second))
  root_grows(x * a + y * b, first * second)
}

proof fn product_grows(a: Int, b: Int, larger_a: Int, larger_b: Int) {
  require 0 <= a <= larger_a, 0 <= b <= larger_b
  claim a * b <= larger_a * larger_b
}

proof fn root_grows(a: Int, b: Int) {
  require b >= 0, squared(a) <= squared(b)
  claim a <= b
}
