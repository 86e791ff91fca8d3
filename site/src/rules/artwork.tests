import ./design { Face, Line, sample }
import ./samples { block_metrics }

fn measured_in(face: Face, own: OwnFont, text: Str) -> Measured {
  Measured {
    font: font_for(face, own) else panic("the font is known"),
    metrics: Map.of(characters(text), character => (character, block_metrics(character))),
  }
}

const short = Design { ..sample, lines: [Line { ..sample.lines[0], text: "AB" }] }

test "there's no artwork until the text has been measured in the design's font" {
  expect Artwork.of(short, :missing, measured_in(:poster, :missing, "AB"))?.composition()
    is not none
  expect Artwork.of(short, :missing, measured_in(:poster, :missing, "A")) is none
  expect Artwork.of(short, :missing, measured_in(:wide, :missing, "AB")) is none
}

test "a new file of the artist's isn't taken for the last, even with the same name" {
  design = Design { ..short, face: :own }
  (first, second) = (OwnFont.loaded("my.ttf", "own-font-1"), OwnFont.loaded("my.ttf", "own-font-2"))
  expect Artwork.of(design, first, measured_in(:own, first, "AB"))?.font.name == "my.ttf"
  expect Artwork.of(design, second, measured_in(:own, first, "AB")) is none
}

test "Poster stands in for the artist's font once that's known to be gone, and not before" {
  (design, poster) = (Design { ..short, face: :own }, measured_in(:poster, :missing, "AB"))
  expect Artwork.of(design, :restoring, poster) is none
  expect Artwork.of(design, :missing, poster)?.font.name == Face.poster.font_name
}

test "a font whose file couldn't be loaded isn't named as the one that was measured" {
  wide = Design { ..short, face: :wide }
  measured = measured_in(:wide, :missing, "AB")
  expect Artwork.of(wide, :missing, measured)?.font_name == "DejaVu Sans Bold"
  expect Artwork.of(wide, :missing, Measured { ..measured, is_fallback: true })?.font_name
    == "sans-serif"
}
