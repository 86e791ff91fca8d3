// Every letter's position and angle, as they're shown in the table and written to files.
import csv
import fields
import json { Json }
import ./area { frame_height, frame_width, point_at }
import ./fit { opened_by }
import ./layout { Layout }

pub data Row { number: Int, character: Text, x: F64, y: F64, angle: F64, opened: F64 }
pub Row is fields.Fields

pub fn rows(layout: Layout) -> List<Row> {
  claim result.map(row => row.character).join("") == layout.brief.headline.text
  claim result.size == layout.letters.size
  claim every i, letter in layout.letters {
    identical((result[i].x, result[i].y), (letter.position.x, letter.position.y))
      and identical(result[i].angle, letter.angle)
      and result[i].character == letter.text
  }

  openings = opened_by(layout)
  List.filled_by(layout.letters.size, i => {
    letter = layout.letters[i]
    Row {
      number: i + 1,
      character: letter.text,
      x: letter.position.x,
      y: letter.position.y,
      angle: letter.angle,
      opened: openings[i],
    }
  })
}

// No cell has more than one character of the headline, so none can be a spreadsheet's formula.
pub fn as_csv(layout: Layout) -> Text {
  var writer = csv.Writer.for_programs(',')
  writer.write_row(["number", "character", "x", "y", "angle", "font_size"])
  for row in rows(layout) {
    (x, y, angle) = (row.x.to_fixed(2), row.y.to_fixed(2), row.angle.to_fixed(2))
    writer.write_row(["{row.number}", row.character, x, y, angle, "{layout.size}"])
  }

  // Without a byte order mark, Excel garbles accents.
  "\u{feff}{writer.take_text()}"
}

data Placed { character: Text, x: F64, y: F64, angle: F64, box: List<(F64, F64)> }

data Document {
  headline: Text,
  width: Int,
  height: Int,
  font: Text,
  font_size: Int,
  outline_width: F64,
  units: Text,
  letters: List<Placed>,
}

Document is Json

pub fn as_json(layout: Layout, font: Str) -> Text {
  letters = layout.letters.map(letter => Placed {
    character: letter.text,
    x: letter.position.x,
    y: letter.position.y,
    angle: letter.angle,
    box: (letter.box?.corners else []).map(corner => (point_at(corner).x, point_at(corner).y)),
  })

  json.pretty(json.encode(Document {
    headline: layout.brief.headline.text,
    width: frame_width,
    height: frame_height,
    font,
    font_size: layout.size,
    outline_width: (layout.brief.outline * F64(layout.size)).round_to(2),
    units: "x and y are the middle of a letter's baseline, in pixels from the top left. "
      + "Its angle is in degrees, clockwise about that point.",
    letters,
  }))
}
