// A design, its font and its fit, kept in one value so that they can't be out of step. Whatever is
// painted or exported comes from one of these.
import ./area { apart_shape_is_off_the_area }
import ./arrangement { Arrangement, Refusal, arrange }
import ./composition { Composition }
import ./design { Design }
import ./font { Font, Measured, OwnFont, font_for }
import ./headline { characters, is_blank }
import ./layout { Layout }
import ./letter { Brief }

pub type Artwork {
  pub readonly design: Design,
  pub readonly font: Font,
  pub readonly font_name: Text,  // Of the font that was really measured.
  pub readonly outcome: Arrangement,
}
  claim if @outcome is :fitted(composition) { sets_every_line(composition.layouts, @design) }
  claim if @outcome is :refused(Refusal { line, reason: :no_room(shortfall), .. }) {
    line < @design.lines.size and shortfall.placed + shortfall.left_over == @design.lines[line].text
  }

// Whether each of the design's lines is laid out as it asks, or else is blank.
spec fn sets_every_line(layouts: [Layout?], design: Design) -> Bool {
  layouts.size == design.lines.size and every i, line in design.lines {
    match layouts[i] {
      some(layout) => design.asks_for(line, layout.brief) and layout.size <= line.max_size
      none => characters(line.text).all(character => is_blank(character))
    }
  }
}

// Whether this is the artwork of that very design, in the font that it asks for.
pub spec fn Artwork.is_of(self, design: Design, own: OwnFont) -> Bool {
  identical(@design, design) and font_for(design.face, own) == @font
}

// It's none until the design's own font has loaded, and its text has been measured in that.
pub fn Artwork.of(design: Design, own: OwnFont, measured: Measured) -> Artwork? {
  claim (result is not none)
    == (font_for(design.face, own) == measured.font and design.is_measured_by(measured.metrics))
  claim if result is some(artwork) {
    artwork.font_name == if measured.is_fallback { "sans-serif" } else { measured.font.name }
  }

  claim if result is some(artwork) { artwork.is_of(design, own) and artwork.font == measured.font }
  claim if result?.outcome is some(:fitted(composition)) {
    every line in composition.layouts {
      if line is some(layout) { layout.brief.headline.is_measured_by(measured.metrics) }
    }
  }

  briefs = try measured_briefs(design, own, measured)
  font_name = if measured.is_fallback { "sans-serif" } else { measured.font.name }
  Artwork { design, font: measured.font, font_name, outcome: arrange(briefs) }
}

pub fn measured_briefs(design: Design, own: OwnFont, measured: Measured) -> List<Brief>? {
  if font_for(design.face, own) != measured.font { return none }
  design.briefs(measured.metrics)
}

pub spec fn Artwork.has_composition(self, composition: Composition) -> Bool {
  @outcome is :fitted(accepted) and identical(accepted, composition)
}

pub fn Artwork.composition(self) -> Composition? {
  if @outcome is :fitted(accepted) { accepted } else { none }
}

// The harm that must never happen, in terms of what the artist drew: a point of a letter's box,
// which is any weighted average of its corners, is in one of their ovals or boxes.
pub proof fn no_letter_is_on_an_area(
  artwork: Artwork,
  line: Size,
  letter: Size,
  area: Size,
  weights: [Size],
) {
  require area < artwork.design.areas.size, weights.size == 4, weights.sum() > 0
  claim if artwork.outcome is :fitted(composition)
      and composition.box_of(line, letter) is some(box) {
    not artwork.design.areas[area].holds(box.average(weights))
  }

  if artwork.outcome is :fitted(composition)
      and composition.box_of(line, letter) is some(box)
      and composition.layouts[line] is some(layout) {
    prove identical(layout.brief.blocked[area], artwork.design.areas[area].shape())
    apart_shape_is_off_the_area(box, artwork.design.areas[area], weights)
  }
}
