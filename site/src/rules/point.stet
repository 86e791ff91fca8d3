// A position on the thumbnail, or a step from one to another. It's in pixels, with y pointing down.
pub data Point { x: F64 = 0.0, y: F64 = 0.0 }
pub Point is vector

pub fn Point.length(self) -> F64 { (@x * @x + @y * @y).sqrt() }
pub fn Point.dot(self, other: Point) -> F64 { @x * other.x + @y * other.y }

// Clockwise from pointing right, from -180 to 180.
pub fn Point.degrees(self) -> F64 { @y.atan2(@x).to_degrees() }

// A step of one pixel, at an angle that's clockwise from pointing right.
pub fn Point.toward(degrees: F64) -> Point {
  Point { x: degrees.to_radians().cos(), y: degrees.to_radians().sin() }
}

// The same direction, one pixel long. Zero has no direction, and stays zero.
pub fn Point.unit(self) -> Point {
  if @length() == 0.0 { self } else { self / @length() }
}

// Turns it as far as `direction`, which is a unit, is turned from pointing right.
pub fn Point.turned(self, direction: Point) -> Point {
  Point { x: @x * direction.x - @y * direction.y, y: @x * direction.y + @y * direction.x }
}

pub fn Point.mixed(self, other: Point, share: F64) -> Point { self + (other - self) * share }
