// One character set on the curve, and the box that it takes up there.
import ./area { corner_at, is_corner_at }
import ./curve { Curve }
import ./headline { Glyph, Headline, Ink }
import ./point { Point }
import ./shape { Shape }

// Pixels of extra room on each side of a box, for the soft edge of the ink.
const fringe = 1.0

// All that a layout depends on.
pub data Brief {
  headline: Headline,
  curve: Curve,
  blocked: List<Shape> = [],
  max_size: Int = 200,    // The font size, in pixels.
  outline: F64 = 0.0,     // How far the outline reaches beyond the ink, in ems.
  shadow: F64 = 0.0,      // How far the shadow lies to the right, and how far down, in ems.
  tracking: F64 = 0.0,    // What's added between neighbors, in ems.
  may_jump: Bool = true,  // Whether the headline may break between words to get past something.
}

pub data Letter {
  text: Text,
  along: F64,       // How far along the curve it is, in pixels.
  position: Point,  // The middle of its baseline.
  angle: F64,       // In degrees, clockwise.
  box: Shape?,      // A space has none.
}

// Whether the letter is where the curve is at its distance, and is turned the way that the curve
// heads there, to the nearest hundredth of a pixel and of a degree.
pub spec fn Letter.stands_on(self, curve: Curve) -> Bool {
  station = curve.at(@along)
  curve.has_station(station, @along)
    and is_rounded(@position.x, station.position.x)
    and is_rounded(@position.y, station.position.y)
    and is_rounded(@angle, station.direction.y.atan2(station.direction.x).to_degrees())
}

// Nothing in the frame is near the limit here.
spec fn is_rounded(number: F64, exact: F64) -> Bool {
  if exact.abs() <= 1e6 { (number - exact).abs() <= 0.00501 }
}

// Whether the letter's box is the rectangle round this ink, its outline, its shadow and a pixel
// more, once that's been turned by the letter's angle and moved to its position.
pub spec fn Letter.has_box_round(
  self,
  measured: Ink?,
  size: Int,
  outline: F64,
  shadow: F64,
) -> Bool {
  ink = measured else return @box is none
  box = @box else return false
  margin = outline * F64(size) + 1.0
  cast = @on_letter(shadow * F64(size), shadow * F64(size))
  left = ink.left * F64(size) - margin + min(cast.x, 0.0)
  right = ink.right * F64(size) + margin + max(cast.x, 0.0)
  top = ink.top * F64(size) - margin + min(cast.y, 0.0)
  bottom = ink.bottom * F64(size) + margin + max(cast.y, 0.0)
  box.corners.size == 4
    and is_corner_at(box.corners[0], @on_picture(left, top))
    and is_corner_at(box.corners[1], @on_picture(right, top))
    and is_corner_at(box.corners[2], @on_picture(right, bottom))
    and is_corner_at(box.corners[3], @on_picture(left, bottom))
}

// Where a point of the upright letter lands on the picture.
spec fn Letter.on_picture(self, x: F64, y: F64) -> Point {
  (cosine, sine) = (@angle.to_radians().cos(), @angle.to_radians().sin())
  Point { x: @position.x + (x * cosine - y * sine), y: @position.y + (x * sine + y * cosine) }
}

// A step right and down on the picture, as it is on the upright letter.
spec fn Letter.on_letter(self, x: F64, y: F64) -> Point {
  (cosine, sine) = (@angle.to_radians().cos(), @angle.to_radians().sin())
  Point { x: x * cosine + y * sine, y: y * cosine - x * sine }
}

// Stands a character upright on the curve. Its position and angle are rounded before its box is
// worked out, so the numbers that are exported are the very ones that were checked.
pub fn Brief.letter(self, index: Size, size: Int, along: F64) -> Letter {
  require index < @headline.glyphs.size
  claim result.text == @headline.glyphs[index].text
  claim (result.box is none) == (@headline.glyphs[index].metrics.ink is none)
  claim identical(result.along, along) and result.stands_on(@curve)
  claim result.has_box_round(@headline.glyphs[index].metrics.ink, size, @outline, @shadow)

  glyph = @headline.glyphs[index]
  station = @curve.at(along)
  position = Point { x: rounded(station.position.x), y: rounded(station.position.y) }
  angle = rounded(station.direction.degrees())
  box = @extent(glyph, size)
    .map(extent => turned_box(extent, @shadow_offset(size), position, angle))
  Letter { text: glyph.text, along, position, angle, box }
}

pub fn Brief.avoiding(self, letters: [Letter]) -> Brief {
  Brief { ..self, blocked: letters.filter_map(letter => letter.box) + @blocked }
}

// The rectangle round a character and its outline before it's turned, in pixels.
pub fn Brief.extent(self, glyph: Glyph, size: Int) -> Ink? {
  ink = try glyph.metrics.ink
  margin = @outline * F64(size) + fringe
  Ink {
    left: ink.left * F64(size) - margin,
    top: ink.top * F64(size) - margin,
    right: ink.right * F64(size) + margin,
    bottom: ink.bottom * F64(size) + margin,
  }
}

// How many pixels the shadow lies to the right of its letter, and how many below it.
pub fn Brief.shadow_offset(self, size: Int) -> F64 { @shadow * F64(size) }

// The shadow doesn't turn with its letter, so the sides that it's on depend on the direction.
fn with_shadow(extent: Ink, offset: F64, direction: Point) -> Ink {
  along = offset * direction.x + offset * direction.y
  across = offset * direction.x - offset * direction.y
  Ink {
    left: extent.left + min(along, 0.0),
    top: extent.top + min(across, 0.0),
    right: extent.right + max(along, 0.0),
    bottom: extent.bottom + max(across, 0.0),
  }
}

fn turned_box(bare: Ink, shadow_offset: F64, position: Point, angle: F64) -> Shape {
  direction = Point.toward(angle)
  extent = with_shadow(bare, shadow_offset, direction)
  Shape {
    corners: [
      corner_at(position + Point { x: extent.left, y: extent.top }.turned(direction)),
      corner_at(position + Point { x: extent.right, y: extent.top }.turned(direction)),
      corner_at(position + Point { x: extent.right, y: extent.bottom }.turned(direction)),
      corner_at(position + Point { x: extent.left, y: extent.bottom }.turned(direction)),
    ],
  }
}

// Adding zero turns -0 into 0, which would otherwise be printed with its sign.
fn rounded(number: F64) -> F64 {
  claim is_rounded(result, number)

  (number * 100.0).round() / 100.0 + 0.0
}
