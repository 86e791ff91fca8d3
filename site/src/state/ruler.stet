// Has the browser measure a character, and looks at whether all of it shows.
import browser
import ../rules/font { Font }
import ../rules/headline { Ink, Metrics, is_blank, lesser_forms, loose_accents, without_accents }
import ../rules/truetype { Drawing, bar, font_file }
import ./offscreen { Pen, new_pen }

// Letters are measured and painted at this one size, and scaled from it, so the two always agree.
pub const em = 200.0

pub fn css_of(font: Font) -> Text { "{font.weight} {em}px {font.family}" }

// The side, in pixels, of the square in which a character is painted to be looked at.
const side = 512

pub fn pen_for(font: Font) -> Pen {
  pen = new_pen(side, side, will_read_frequently: true)
  pen.font = css_of(font)
  pen.text_align = :center
  pen
}

// Where no font has a character, the browser paints the stand-in of the first font in the list.
// This font has a huge stand-in and no real character, so putting it first changes nothing else.
const probe_family = "stand-in-probe"

const probe_file =
  font_file([Drawing { character: '\u{fdd0}', advance: 0 }], stand_in: bar(0, -2000, 2000, 2000))

var has_probe = false

// This comes before any measuring. A browser that refuses every font still gets a working page.
pub fn load_probe() {
  if @has_probe { return }
  face = await FontFace(probe_family, Uint8Array(probe_file)).load() catch _ { return }
  document.fonts.add(face)
  @has_probe = true
}

// A part that's empty would be lost, and one that's a hairline could be outlined outside the box.
// So unless all of a character shows, it counts as one that the font doesn't draw.
pub fn metrics_of(pen: Pen, font: Font, character: Str) -> Metrics {
  whole = measure(pen, character)
  ink = whole.ink else return whole
  has_stand_in = measure_with_probe(pen, font, character) != whole
  if not has_stand_in and shows_whole(pen, character, ink) { return whole }
  Metrics { ..whole, ink: none }
}

fn measure_with_probe(pen: Pen, font: Font, character: Str) -> Metrics {
  pen.save()
  pen.font = css_of(Font { ..font, family: "{probe_family}, {font.family}" })
  metrics = measure(pen, character)
  pen.restore()
  metrics
}

fn shows_whole(pen: Pen, character: Str, ink: Ink) -> Bool {
  scale = min(F64(side) / (em * max(ink.right - ink.left, ink.bottom - ink.top)), 1.0)

  // Comparing isn't enough, since an empty letter can still move its accents, and an empty accent
  // can still take the dot off an i.
  parts = [without_accents(character)] + loose_accents(character)
  if parts.any(part => not is_blank(part) and look_of(pen, part, scale).is_empty()) { return false }

  look = look_of(pen, character, scale)
  lesser_forms(character).all(lesser => look_of(pen, lesser, scale) != look)
}

data Dot { x: Int, y: Int, alpha: u8 }

// The pixels that some text paints, counted from the first of them, since a part that doesn't show
// may still take room.
fn look_of(pen: Pen, text: Str, scale: F64) -> List<Dot> {
  ink = measure(pen, text).ink else return []
  width = ((ink.right - ink.left) * em * scale).ceil().to_int_clamped(1, side)
  height = ((ink.bottom - ink.top) * em * scale).ceil().to_int_clamped(1, side)
  pen.clear_rect(0, 0, width, height)
  pen.save()
  pen.scale(scale, scale)
  pen.fill_text(text, -ink.left * em, -ink.top * em)
  pen.restore()

  rgba = pen.get_image_data(0, 0, width, height).data.list()
  var dots = List<Dot>()
  for i in 0..width * height {
    alpha = rgba[4 * i + 3]
    if alpha > 0 { dots.push(Dot { x: i % width, y: i / width, alpha }) }
  }

  dots.map(dot => Dot { ..dot, x: dot.x - dots[0].x, y: dot.y - dots[0].y })
}

fn measure(pen: Pen, text: Str) -> Metrics {
  found = pen.measure_text(text)
  ink = Ink {
    left: -found.actual_bounding_box_left / em,
    top: -found.actual_bounding_box_ascent / em,
    right: found.actual_bounding_box_right / em,
    bottom: found.actual_bounding_box_descent / em,
  }

  has_ink = ink.left < ink.right and ink.top < ink.bottom
  Metrics { advance: found.width / em, ink: if has_ink { ink } else { none } }
}
