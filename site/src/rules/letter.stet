// One character set on the curve, and the box that it takes up there.
import ./area { corner_at }
import ./curve { Curve }
import ./headline { Glyph, Headline, Ink }
import ./point { Point }
import ./shape { Shape }

// Pixels of extra room on each side of a box, for the soft edge of the ink.
const fringe = 1.0

// All that a layout depends on.
pub data Brief {
  headline: Headline,
  curve: Curve,
  blocked: List<Shape> = [],
  max_size: Int = 200,    // The font size, in pixels.
  outline: F64 = 0.0,     // How far the outline reaches beyond the ink, in ems.
  tracking: F64 = 0.0,    // What's added between neighbors, in ems.
  may_jump: Bool = true,  // Whether the headline may break between words to get past something.
}

pub data Letter {
  text: Text,
  along: F64,       // How far along the curve it is, in pixels.
  position: Point,  // The middle of its baseline.
  angle: F64,       // In degrees, clockwise.
  box: Shape?,      // A space has none.
}

// Stands a character upright on the curve. Its position and angle are rounded before its box is
// worked out, so the numbers that are exported are the very ones that were checked.
pub fn Brief.letter(self, index: Size, size: Int, along: F64) -> Letter {
  require index < @headline.glyphs.size
  claim result.text == @headline.glyphs[index].text
  claim (result.box is none) == (@headline.glyphs[index].metrics.ink is none)

  glyph = @headline.glyphs[index]
  station = @curve.at(along)
  position = Point { x: rounded(station.position.x), y: rounded(station.position.y) }
  angle = rounded(station.direction.degrees())
  box = @extent(glyph, size).map(extent => turned_box(extent, position, angle))
  Letter { text: glyph.text, along, position, angle, box }
}

// The rectangle round a character and its outline before it's turned, in pixels.
pub fn Brief.extent(self, glyph: Glyph, size: Int) -> Ink? {
  ink = try glyph.metrics.ink
  margin = @outline * F64(size) + fringe
  Ink {
    left: ink.left * F64(size) - margin,
    top: ink.top * F64(size) - margin,
    right: ink.right * F64(size) + margin,
    bottom: ink.bottom * F64(size) + margin,
  }
}

fn turned_box(extent: Ink, position: Point, angle: F64) -> Shape {
  direction = Point.toward(angle)
  Shape {
    corners: [
      corner_at(position + Point { x: extent.left, y: extent.top }.turned(direction)),
      corner_at(position + Point { x: extent.right, y: extent.top }.turned(direction)),
      corner_at(position + Point { x: extent.right, y: extent.bottom }.turned(direction)),
      corner_at(position + Point { x: extent.left, y: extent.bottom }.turned(direction)),
    ],
  }
}

// Adding zero turns -0 into 0, which would otherwise be printed with its sign.
fn rounded(number: F64) -> F64 { (number * 100.0).round() / 100.0 + 0.0 }
