// Loads the chosen font, and has the browser measure the headline's characters in it.
import browser
import ../rules/font { Font, Measured, face_in_use, font_for }
import ../rules/headline { Ink, Metrics, characters, loose_accents }
import ./own_font
import ./studio

// Letters are measured and painted at this one size, and scaled from it, so the two always agree.
pub const em = 200.0

pub fn css_of(font: Font) -> Text { "{font.weight} {em}px {font.family}" }

// It's a port so that a test can make a font slow to load, or fail to.
pub port FontFiles {
  load(css: Text) within forever -> loaded | failed
}

pub data BrowserFonts {}

pub BrowserFonts is FontFiles {
  fn load(self, css: Text) -> FontFiles.load {
    faces = await document.fonts.load(css) catch _ { [] }
    if faces.is_empty() { :failed } else { :loaded }
  }
}

// While another font loads, this stays on the last one, and there's no artwork.
pub var measured = Measured {}

pub live face = face_in_use(studio.design.face, own_font.status)
live chosen = font_for(studio.design.face, own_font.status)

task measure_headline {
  restart on @chosen, studio.design.text

  font = @chosen else return
  if @measured.font != font {
    answer = await FontFiles.load(css_of(font))
    @measured = Measured { font, is_fallback: answer is not :loaded }
  }

  pen = OffscreenCanvas(1, 1).get_context("2d") else panic("a new canvas has a 2D context")
  pen.font = css_of(font)
  pen.text_align = :center
  for character in characters(studio.design.text) {
    if @measured.metrics.has(character) { continue }
    @measured.metrics[character] = metrics_of(pen, character)
  }
}

// An accent that's empty would be lost, and one that's a hairline would be outlined outside its
// letter's box. So its character counts as one that the font doesn't draw.
fn metrics_of(pen: OffscreenCanvasRenderingContext2D, character: Str) -> Metrics {
  whole = in_ems(pen.measure_text(character))
  lacks_accent = loose_accents(character).any(it => in_ems(pen.measure_text(it)).ink is none)
  if lacks_accent { Metrics { ..whole, ink: none } } else { whole }
}

fn in_ems(found: TextMetrics) -> Metrics {
  ink = Ink {
    left: -found.actual_bounding_box_left / em,
    top: -found.actual_bounding_box_ascent / em,
    right: found.actual_bounding_box_right / em,
    bottom: found.actual_bounding_box_descent / em,
  }

  has_ink = ink.left < ink.right and ink.top < ink.bottom
  Metrics { advance: found.width / em, ink: if has_ink { ink } else { none } }
}
