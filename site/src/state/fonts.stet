// Loads the chosen font, and has the browser measure the headline's characters in it.
import browser
import ../rules/design { Face }
import ../rules/headline { Ink, Metrics, characters }
import ./own_font
import ./studio

// Letters are measured and painted at this one size, and scaled from it, so the two always agree.
pub const em = 200.0

// `name` is for people, and the rest is for the browser.
pub data Font { name: Text = "", family: Text = "sans-serif", weight: Int = 400 }

pub fn Font.css(self) -> Text { "{@weight} {em}px {@family}" }

pub data Measured { font: Font = Font {}, metrics: Map<Text, Metrics> = Map() }

// While another font loads, this stays on the last one, so nothing is painted in a font that it
// wasn't measured in.
pub var measured = Measured {}

// A design can outlast the artist's font file, and then it's set in the first of ours.
pub live face = if studio.design.face == :own and own_font.loaded is none {
  Face.poster
} else {
  studio.design.face
}

live chosen = if @face == :own and own_font.loaded is some(own) {
  Font { name: own.file_name, family: "{own.css_family}, sans-serif" }
} else {
  Font { name: @face.font_name, family: "face-{@face.name}, sans-serif", weight: 700 }
}

task measure_headline {
  restart on @chosen, studio.design.text

  font = @chosen
  if @measured.font != font {
    // If it can't be loaded, the browser's fallback is both measured and painted.
    _ = await document.fonts.load(font.css()) catch _ {}
    @measured = Measured { font }
  }

  pen = OffscreenCanvas(1, 1).get_context("2d") else panic("a new canvas has a 2D context")
  pen.font = font.css()
  pen.text_align = :center
  for character in characters(studio.design.text) {
    if @measured.metrics.has(character) { continue }
    @measured.metrics[character] = in_ems(pen.measure_text(character))
  }
}

fn in_ems(found: TextMetrics) -> Metrics {
  ink = Ink {
    left: -found.actual_bounding_box_left / em,
    top: -found.actual_bounding_box_ascent / em,
    right: found.actual_bounding_box_right / em,
    bottom: found.actual_bounding_box_descent / em,
  }

  has_ink = ink.left < ink.right and ink.top < ink.bottom
  Metrics { advance: found.width / em, ink: if has_ink { ink } else { none } }
}
