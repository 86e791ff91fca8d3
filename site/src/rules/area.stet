// The thumbnail's frame, and the areas in it that letters have to stay out of.
import json { Json }
import ./point { Point }
import ./shape { Corner, Shape, max_coordinate, units_per_pixel }

pub const frame_width = 1280
pub const frame_height = 720
pub const min_side = 24

const oval_sides = 32

pub type X = Int where 0 <= it <= frame_width
pub type Y = Int where 0 <= it <= frame_height

// A whole pixel of the frame. Everything that the artist places is made of these.
pub data Pixel { x: X, y: Y }
pub Pixel is Json

pub fn Pixel.nearest(point: Point) -> Pixel {
  Pixel {
    x: point.x.round().to_int_clamped(0, frame_width),
    y: point.y.round().to_int_clamped(0, frame_height),
  }
}

pub fn Pixel.point(self) -> Point { Point { x: F64(@x), y: F64(@y) } }

// A badge is a box, which the previews draw as a video's running time.
pub table Kind | label: Str {
  oval         | "Oval"
  box          | "Box"
  badge        | "Badge"
}

pub data Area { kind: Kind, left: X, top: Y, right: X, bottom: Y }
  where left + min_side <= right and top + min_side <= bottom

pub Area is Json

// The area that has these as opposite corners, grown if need be to the smallest that's allowed.
pub fn Area.between(kind: Kind, a: Pixel, b: Pixel) -> Area {
  left = min(min(a.x, b.x), frame_width - min_side)
  top = min(min(a.y, b.y), frame_height - min_side)
  right = max(max(a.x, b.x), left + min_side)
  bottom = max(max(a.y, b.y), top + min_side)
  Area { kind, left, top, right, bottom }
}

pub fn Area.width(self) -> Int { @right - @left }
pub fn Area.height(self) -> Int { @bottom - @top }

pub fn Area.center(self) -> Point {
  Point { x: F64(@left + @right), y: F64(@top + @bottom) } / 2.0
}

// Clockwise from the top left.
pub fn Area.corners(self) -> List<Pixel> {
  [
    Pixel { x: @left, y: @top },
    Pixel { x: @right, y: @top },
    Pixel { x: @right, y: @bottom },
    Pixel { x: @left, y: @bottom },
  ]
}

// A shape that covers all of the area.
pub fn Area.shape(self) -> Shape {
  if @kind != :oval {
    return Shape { corners: @corners().map(pixel => corner_at(pixel.point())) }
  }

  // The polygon is drawn round the oval and not in it, with a hair to spare for rounding.
  step = 360.0 / F64(oval_sides)
  stretch = 1.001 / Point.toward(step / 2.0).x
  corners = List.filled_by(oval_sides, i => {
    direction = Point.toward(step * (F64(i) + 0.5)) * (stretch / 2.0)
    corner_at(@center() + Point { x: direction.x * F64(@width()), y: direction.y * F64(@height()) })
  })

  Shape { corners }
}

// A point that's too far away to be a Corner becomes one that's still far outside the frame.
pub fn corner_at(point: Point) -> Corner {
  scaled = point * F64(units_per_pixel)
  Corner {
    x: scaled.x.round().to_int(-max_coordinate, max_coordinate) else max_coordinate,
    y: scaled.y.round().to_int(-max_coordinate, max_coordinate) else max_coordinate,
  }
}

pub fn point_at(corner: Corner) -> Point {
  Point { x: F64(corner.x), y: F64(corner.y) } / F64(units_per_pixel)
}

pub fn is_in_frame(shape: Shape) -> Bool {
  shape.is_within(frame_width * units_per_pixel, frame_height * units_per_pixel)
}
