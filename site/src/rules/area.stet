// The thumbnail's frame, and the areas in it that letters have to stay out of.
import json { Json }
import ./point { Point }
import ./shape {
  Axis, Coordinate, Corner, Shape, Spot, are_apart, max_coordinate, reaches_past, units_per_pixel,
}

part proofs/area

pub const frame_width = 1280
pub const frame_height = 720
pub const min_side = 24

// A quarter of a polygon with 32 sides, which is drawn round a circle of this radius and not in it.
const rim_radius = 10_000

const rim: [(RimOffset, RimOffset); 8] = [
  (10_010, 986),
  (9_625, 2_920),
  (8_871, 4_742),
  (7_775, 6_381),
  (6_381, 7_775),
  (4_742, 8_871),
  (2_920, 9_625),
  (986, 10_010),
]

type RimOffset = Int where 0 <= it <= 10_010

pub type X = Int where 0 <= it <= frame_width
pub type Y = Int where 0 <= it <= frame_height

// A whole pixel of the frame. Everything that the artist places is made of these.
pub data Pixel { x: X, y: Y }
pub Pixel is Json

pub fn Pixel.nearest(point: Point) -> Pixel {
  Pixel {
    x: point.x.round().to_int_clamped(0, frame_width),
    y: point.y.round().to_int_clamped(0, frame_height),
  }
}

pub fn Pixel.point(self) -> Point { Point { x: F64(@x), y: F64(@y) } }

// A badge is a box, which the previews draw as a video's running time.
pub table Kind | label: Str {
  oval         | "Oval"
  box          | "Box"
  badge        | "Badge"
}

pub data Area { kind: Kind, left: X, top: Y, right: X, bottom: Y }
  where left + min_side <= right and top + min_side <= bottom

pub Area is Json

pub fn Area.width(self) -> Int { @right - @left }
pub fn Area.height(self) -> Int { @bottom - @top }

pub fn Area.center(self) -> Point {
  Point { x: F64(@left + @right), y: F64(@top + @bottom) } / 2.0
}

// Clockwise from the top left.
pub fn Area.corners(self) -> List<Pixel> {
  [
    Pixel { x: @left, y: @top },
    Pixel { x: @right, y: @top },
    Pixel { x: @right, y: @bottom },
    Pixel { x: @left, y: @bottom },
  ]
}

// Whether a spot is in the oval or the box that's drawn for the area, or on its edge.
pub spec fn Area.holds(self, spot: Spot) -> Bool {
  // These are all in hundredths of a pixel, and x and y are from the middle.
  (x, y) =
    (spot.x - 50 * (@left + @right) * spot.scale, spot.y - 50 * (@top + @bottom) * spot.scale)
  (x_radius, y_radius) = (50 * (@right - @left), 50 * (@bottom - @top))
  if @kind == :oval {
    squared(x * y_radius) + squared(y * x_radius) <= squared(x_radius * y_radius * spot.scale)
  } else {
    x.abs() <= x_radius * spot.scale and y.abs() <= y_radius * spot.scale
  }
}

spec fn squared(n: Int) -> Int { n * n }

// A shape that covers all of the area.
pub fn Area.shape(self) -> Shape {
  claim every spot: Spot {
    if @holds(spot) { result.surrounds(spot) }
  } by {
    covers_area(self, result, spot)
  }

  // It blocks no more than the area's own rectangle, or a pixel beyond that for an oval.
  spec spare = if @kind == :oval { 100 } else { 0 }
  claim every corner in result.corners {
    100 * @left - spare <= corner.x <= 100 * @right + spare
      and 100 * @top - spare <= corner.y <= 100 * @bottom + spare
  }

  if @kind != :oval {
    return Shape {
      corners: @corners()
        .map(it => Corner { x: it.x * units_per_pixel, y: it.y * units_per_pixel }),
    }
  }

  // Clockwise from the right.
  Shape {
    corners: List.filled_by(32, i => match i {
      0..=7 => @oval_corner(i, is_right: true, is_below: true)
      8..=15 => @oval_corner(15 - i, is_right: false, is_below: true)
      16..=23 => @oval_corner(i - 16, is_right: false, is_below: false)
      else => @oval_corner(31 - i, is_right: true, is_below: false)
    }),
  }
}

// It's rounded away from the middle, so that rounding can't cut into the oval.
fn Area.oval_corner(self, index: Size, is_right: Bool, is_below: Bool) -> Corner {
  require index < rim.size

  half = units_per_pixel / 2
  x = (rim[index].0 * @width() * half).ceil_div(rim_radius)
  y = (rim[index].1 * @height() * half).ceil_div(rim_radius)
  Corner {
    x: (@left + @right) * half + if is_right { x } else { -x },
    y: (@top + @bottom) * half + if is_below { y } else { -y },
  }
}

// What the artist relies on: a box that passes the check has no point in the area that they drew.
pub proof fn apart_shape_is_off_the_area(box: Shape, area: Area, in_box: [Size]) {
  require are_apart(box, area.shape())
  require in_box.size == box.corners.size, in_box.sum() > 0
  claim not area.holds(box.average(in_box))

  shape.apart_shape_surrounds_no_point(box, area.shape(), in_box)
}

// A point that's too far away to be a Corner becomes one that's still far outside the frame.
pub fn corner_at(point: Point) -> Corner {
  claim is_corner_at(result, point)

  Corner { x: coordinate_at(point.x), y: coordinate_at(point.y) }
}

fn coordinate_at(pixels: F64) -> Coordinate {
  claim is_coordinate_at(result, pixels)

  scaled = (pixels * F64(units_per_pixel)).round()
  prove if pixels.abs() <= 10_000.0 {
    (scaled - pixels * 100.0).abs() <= 0.5001 and scaled.abs() <= 1_000_001.0
  }

  prove if 10_000.0 < pixels.abs() <= 1e9 { scaled.abs() >= 999_999.0 }
  prove if pixels.abs() > 1e9 { scaled.abs() >= 999_999.0 }
  prove if pixels.is_nan() { scaled.is_nan() }
  prove if scaled.to_int(-max_coordinate, max_coordinate) is some(n) { F64(n) == scaled }
  scaled.to_int(-max_coordinate, max_coordinate) else max_coordinate
}

// Whether a corner is the point to the nearest hundredth of a pixel, or else is out of the frame as
// the point is.
pub spec fn is_corner_at(corner: Corner, point: Point) -> Bool {
  is_coordinate_at(corner.x, point.x) and is_coordinate_at(corner.y, point.y)
}

spec fn is_coordinate_at(hundredths: Coordinate, pixels: F64) -> Bool {
  if pixels.abs() <= 10_000.0 {
    (F64(hundredths) - pixels * 100.0).abs() <= 0.501
  } else {
    hundredths.abs() >= 999_999
  }
}

pub fn point_at(corner: Corner) -> Point {
  claim is_corner_at(corner, result)

  Point { x: F64(corner.x), y: F64(corner.y) } / F64(units_per_pixel)
}

pub fn is_in_frame(shape: Shape) -> Bool {
  claim result
    == every corner in shape.corners { 0 <= corner.x <= 128_000 and 0 <= corner.y <= 72_000 }

  shape.is_within(frame_width * units_per_pixel, frame_height * units_per_pixel)
}

// Whether all of a shape is at least so many pixels from the frame's edges.
pub fn is_inset(shape: Shape, pixels: Size) -> Bool {
  shape.corners.all(corner => {
    across = min(corner.x, frame_width * units_per_pixel - corner.x)
    down = min(corner.y, frame_height * units_per_pixel - corner.y)
    min(across, down) >= pixels * units_per_pixel
  })
}
