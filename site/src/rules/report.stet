// Every letter's position and angle, as they're shown in the table and written to files.
import csv
import fields
import json { Json }
import ./area { frame_height, frame_width, is_corner_at, point_at }
import ./fit { opened_by }
import ./layout { Layout }
import ./letter { Letter }
import ./point { Point }

pub data Row { number: Int, character: Text, x: F64, y: F64, angle: F64, opened: F64 }
pub Row is fields.Fields

pub fn rows(layout: Layout) -> List<Row> {
  claim result.map(row => row.character).join("") == layout.brief.headline.text
  claim result.size == layout.letters.size
  claim every i, letter in layout.letters {
    identical((result[i].x, result[i].y), (letter.position.x, letter.position.y))
      and identical(result[i].angle, letter.angle)
      and result[i].character == letter.text
      and result[i].number == i + 1
  }

  openings = opened_by(layout)
  List.filled_by(layout.letters.size, i => {
    letter = layout.letters[i]
    Row {
      number: i + 1,
      character: letter.text,
      x: letter.position.x,
      y: letter.position.y,
      angle: letter.angle,
      opened: openings[i],
    }
  })
}

// Whether these are a header and then a row for each letter, in order.
pub spec fn are_cells_of(table: [List<Text>], layout: Layout) -> Bool {
  table.size == 1 + layout.letters.size
    and table[0] == ["number", "character", "x", "y", "angle", "font_size"]
    and every i, letter in layout.letters { is_row_of(table[i + 1], i + 1, letter, layout.size) }
}

spec fn is_row_of(cells: [Text], number: Int, letter: Letter, size: Int) -> Bool {
  cells.size == 6
    and cells[0] == "{number}"
    and cells[1] == letter.text
    and cells[2] == letter.position.x.to_fixed(2)
    and cells[3] == letter.position.y.to_fixed(2)
    and cells[4] == letter.angle.to_fixed(2)
    and cells[5] == "{size}"
}

// No cell has more than one character of the headline, so none can be a spreadsheet's formula.
pub fn as_csv(layout: Layout) -> Text {
  // Whatever the characters are, a reader accepts the file and finds the layout in it.
  claim are_cells_of(csv.rows(result, ','), layout)

  table = csv_cells(layout)
  var writer = csv.Writer.for_programs(',')
  for done, cells in table {
    // What has been written so far reads back as the rows that are done.
    invariant csv.is_written_table(writer.pending_text(), table[..done], ',', false)

    spec before = writer.pending_text()
    writer.write_row(cells)
    proof csv.written_table_grows(writer.pending_text(), before, table, done, writer)
  }

  text = writer.take_text()
  proof csv.written_table_reads_back(text, table, ',', false)

  // Without a byte order mark, Excel garbles accents.
  "\u{feff}{text}"
}

fn csv_cells(layout: Layout) -> List<List<Text>> {
  claim are_cells_of(result, layout)
  claim every cells in result { cells.size == 6 }

  var table: List<List<Text>> = [["number", "character", "x", "y", "angle", "font_size"]]
  table.extend(rows(layout).map(row => {
    (x, y, angle) = (row.x.to_fixed(2), row.y.to_fixed(2), row.angle.to_fixed(2))
    ["{row.number}", row.character, x, y, angle, "{layout.size}"]
  }))

  table
}

data Placed { character: Text, x: F64, y: F64, angle: F64, box: List<(F64, F64)> }

data Document {
  headline: Text,
  width: Int,
  height: Int,
  font: Text,
  font_size: Int,
  outline_width: F64,
  units: Text,
  letters: List<Placed>,
}

Document is Json

spec fn Document.describes(self, layout: Layout, font: Str) -> Bool {
  @headline == layout.brief.headline.text
    and (@width, @height) == (1280, 720)
    and @font == font
    and @font_size == layout.size
    and identical(@outline_width, (layout.brief.outline * F64(layout.size)).round_to(2))
    and @letters.size == layout.letters.size
    and every i, letter in layout.letters { @letters[i].describes(letter) }
}

spec fn Placed.describes(self, letter: Letter) -> Bool {
  corners = letter.box?.corners else []
  @character == letter.text
    and identical((@x, @y, @angle), (letter.position.x, letter.position.y, letter.angle))
    and @box.size == corners.size
    and every i, corner in corners { is_corner_at(corner, Point { x: @box[i].0, y: @box[i].1 }) }
}

pub fn as_json(layout: Layout, font: Str) -> Text {
  // Whatever the characters are, a reader accepts the file and finds the layout in it.
  claim json.try_decode<Document>(result) is some(found) and found.describes(layout, font)

  document = Document {
    headline: layout.brief.headline.text,
    width: frame_width,
    height: frame_height,
    font,
    font_size: layout.size,
    outline_width: (layout.brief.outline * F64(layout.size)).round_to(2),
    units: "x and y are the middle of a letter's baseline, in pixels from the top left. "
      + "Its angle is in degrees, clockwise about that point.",
    letters: layout.letters.map(placed),
  }

  json.pretty(json.encode(document))
}

fn placed(letter: Letter) -> Placed {
  claim result.describes(letter)

  Placed {
    character: letter.text,
    x: letter.position.x,
    y: letter.position.y,
    angle: letter.angle,
    box: (letter.box?.corners else []).map(corner => (point_at(corner).x, point_at(corner).y)),
  }
}
