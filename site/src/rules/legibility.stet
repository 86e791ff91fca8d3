// Judges how well a layout will read when the thumbnail is small. These are rules of thumb.
import colors
import palette
import unicode
import ./area { frame_width }
import ./composition { Composition }
import ./design { Color, Design, Line }
import ./layout { Layout }

pub table Screen | label: Str   | width: Int | height: Int {
  feed           | "Phone feed" | 360        | 202
  sidebar        | "Sidebar"    | 168        | 94
  tiny           | "Tiny"       | 120        | 68
}

pub table Grade | label: Str {
  clear         | "Clear"
  strained      | "Hard to read"
  mush          | "Mush"
}

pub fn grade(letter_height: F64) -> Grade {
  if letter_height >= 8.0 { :clear } else if letter_height >= 5.5 { :strained } else { :mush }
}

// How many pixels high a line's typical letter is, to a tenth.
pub fn letter_height(layout: Layout, screen: Screen) -> F64 {
  (typical_height(layout) * F64(layout.size * screen.width) / F64(frame_width)).round_to(1)
}

// In ems. It's the median, so that a capital or an accent doesn't flatter the rest, and punctuation
// counts only if there's nothing else.
fn typical_height(layout: Layout) -> F64 {
  inked = layout.brief.headline.glyphs.filter(glyph => glyph.metrics.ink is not none)
  letters = inked.filter(glyph => glyph.text.chars.any(unicode.is_word_char))
  var heights = (if letters.is_empty() { inked } else { letters }).filter_map(
    glyph => glyph.metrics.ink.map(ink => ink.bottom - ink.top)
  )
  heights.sort_with((a, b) => a < b)
  heights.get((heights.size - 1) / 2) else 0.0
}

// The line whose letters are smallest, which needn't be the one with the smallest font size.
pub fn smallest_line(composition: Composition) -> (Size, Layout) {
  composition.lines().min_by(((_, layout)) => typical_height(layout) * F64(layout.size))
    else panic("a headline that fits isn't blank")
}

// What can make a line hard to read at any size.
pub type Warning = upside_down(letters: Int) | low_contrast | low_shadow_contrast

pub fn warnings(layout: Layout, design: Design, line: Line) -> List<Warning> {
  var found = List<Warning>()
  flipped = layout.letters.count(letter => letter.box is not none and letter.angle.abs() > 110.0)
  if flipped > 0 { found.push(:upside_down(flipped)) }
  if contrast(line.fill, line.edge) < 3.0 {
    if design.outline > 0 {
      found.push(:low_contrast)
    } else if design.shadow > 0 {
      found.push(:low_shadow_contrast)
    }
  }

  found
}

fn contrast(a: Color, b: Color) -> F64 { palette.contrast(parsed(a), parsed(b)) }

fn parsed(color: Color) -> colors.Color { colors.parse(color) else panic("a Color is in hex") }
