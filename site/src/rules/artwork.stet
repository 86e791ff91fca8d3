// A design, its font and its fit, kept in one value so that they can't be out of step. Whatever is
// painted or exported comes from one of these.
import ./area { apart_shape_is_off_the_area }
import ./design { Design }
import ./fit { Fit, fit }
import ./font { Font, Measured, OwnFont, font_for }
import ./headline { Headline, characters }
import ./layout { Layout }

pub type Artwork {
  pub readonly design: Design,
  pub readonly font: Font,
  pub readonly font_name: Text,  // Of the font that was really measured.
  pub readonly outcome: Fit,
}
  claim if @outcome is :fitted(layout) {
    @design.asks_for(@design.lines[0], layout.brief) and layout.size <= @design.lines[0].max_size
  }
  claim if @outcome is :no_room(shortfall) {
    shortfall.placed + shortfall.left_over == @design.lines[0].text
  }

// Whether this is the artwork of that very design, in the font that it asks for.
pub spec fn Artwork.is_of(self, design: Design, own: OwnFont) -> Bool {
  identical(@design, design) and font_for(design.face, own) == @font
}

// It's none until the design's own font has loaded, and its text has been measured in that.
pub fn Artwork.of(design: Design, own: OwnFont, measured: Measured) -> Artwork? {
  claim (result is not none)
    == (font_for(design.face, own) == measured.font
      and characters(design.lines[0].text).all(character => measured.metrics.has(character)))
  claim if result is some(artwork) {
    artwork.font_name == if measured.is_fallback { "sans-serif" } else { measured.font.name }
  }

  claim if result is some(artwork) { artwork.is_of(design, own) and artwork.font == measured.font }
  claim if result?.outcome is some(:fitted(layout)) {
    layout.brief.headline.is_measured_by(measured.metrics)
  }

  headline = try measured_headline(design, own, measured)
  font_name = if measured.is_fallback { "sans-serif" } else { measured.font.name }
  Artwork {
    design,
    font: measured.font,
    font_name,
    outcome: fit(design.brief(design.lines[0], headline)),
  }
}

pub fn measured_headline(design: Design, own: OwnFont, measured: Measured) -> Headline? {
  if font_for(design.face, own) != measured.font { return none }
  Headline.of(design.lines[0].text, measured.metrics)
}

pub spec fn Artwork.has_layout(self, layout: Layout) -> Bool {
  @outcome is :fitted(accepted) and identical(accepted, layout)
}

pub fn Artwork.layout(self) -> Layout? {
  if @outcome is :fitted(accepted) { accepted } else { none }
}

// The harm that must never happen, in terms of what the artist drew: a point of a letter's box,
// which is any weighted average of its corners, is in one of their ovals or boxes.
pub proof fn no_letter_is_on_an_area(artwork: Artwork, letter: Size, area: Size, weights: [Size]) {
  require area < artwork.design.areas.size, weights.size == 4, weights.sum() > 0
  claim if artwork.outcome is :fitted(layout) and layout.letters.get(letter)?.box is some(box) {
    not artwork.design.areas[area].holds(box.average(weights))
  }

  if artwork.outcome is :fitted(layout) and layout.letters.get(letter)?.box is some(box) {
    prove identical(layout.brief.blocked[area], artwork.design.areas[area].shape())
    apart_shape_is_off_the_area(box, artwork.design.areas[area], weights)
  }
}
