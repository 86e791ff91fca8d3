// Every letter's position and angle, as they're shown in the table and written to files.
import csv
import fields
import json { Json }
import ./area { frame_height, frame_width, is_corner_at, point_at }
import ./composition { Composition, Entry, text_of }
import ./design { Line }
import ./fit { opened_by }
import ./layout { Layout }
import ./point { Point }

pub data Row { number: Int, character: Text, x: F64, y: F64, angle: F64, opened: F64, line: Int }
pub Row is fields.Fields

pub fn rows(composition: Composition) -> List<Row> {
  claim result.map(row => row.character).join("") == text_of(composition.layouts)
  claim result.size == composition.entries().size
  claim every i, entry in composition.entries() {
    identical((result[i].x, result[i].y), (entry.letter.position.x, entry.letter.position.y))
      and identical(result[i].angle, entry.letter.angle)
      and result[i].character == entry.letter.text
      and result[i].number == i + 1
      and result[i].line == entry.line
  }

  entries = composition.entries()
  openings = composition.lines().flat_map(((_, layout)) => opened_by(layout))
  List.filled_by(entries.size, i => {
    letter = entries[i].letter
    Row {
      number: i + 1,
      character: letter.text,
      x: letter.position.x,
      y: letter.position.y,
      angle: letter.angle,
      opened: openings[i],
      line: entries[i].line,
    }
  })
}

// Whether these are a header and then a row for each letter, in order.
pub spec fn are_cells_of(table: [List<Text>], entries: [Entry]) -> Bool {
  table.size == 1 + entries.size
    and table[0] == ["number", "character", "x", "y", "angle", "font_size", "line"]
    and every i, entry in entries { is_row_of(table[i + 1], i + 1, entry) }
}

spec fn is_row_of(cells: [Text], number: Int, entry: Entry) -> Bool {
  cells.size == 7
    and cells[0] == "{number}"
    and cells[1] == entry.letter.text
    and cells[2] == entry.letter.position.x.to_fixed(2)
    and cells[3] == entry.letter.position.y.to_fixed(2)
    and cells[4] == entry.letter.angle.to_fixed(2)
    and cells[5] == "{entry.size}"
    and cells[6] == "{entry.line}"
}

// No cell has more than one character of the headline, so none can be a spreadsheet's formula.
pub fn as_csv(composition: Composition) -> Text {
  // Whatever the characters are, a reader accepts the file and finds the layout in it.
  claim are_cells_of(csv.rows(result, ','), composition.entries())

  table = csv_cells(composition.entries())
  var writer = csv.Writer.for_programs(',')
  for done, cells in table {
    // What has been written so far reads back as the rows that are done.
    invariant csv.is_written_table(writer.pending_text(), table[..done], ',', false)

    spec before = writer.pending_text()
    writer.write_row(cells)
    proof csv.written_table_grows(writer.pending_text(), before, table, done, writer)
  }

  text = writer.take_text()
  proof csv.written_table_reads_back(text, table, ',', false)

  // Without a byte order mark, Excel garbles accents.
  "\u{feff}{text}"
}

fn csv_cells(entries: [Entry]) -> List<List<Text>> {
  claim are_cells_of(result, entries)
  claim every cells in result { cells.size == 7 }

  var table: List<List<Text>> = [["number", "character", "x", "y", "angle", "font_size", "line"]]
  table.extend(List.filled_by(entries.size, i => {
    Entry { letter, line, size } = entries[i]
    (x, y) = (letter.position.x.to_fixed(2), letter.position.y.to_fixed(2))
    ["{i + 1}", letter.text, x, y, letter.angle.to_fixed(2), "{size}", "{line}"]
  }))

  table
}

data Placed {
  character: Text,
  line: Int,
  font_size: Int,
  x: F64,
  y: F64,
  angle: F64,
  box: List<(F64, F64)>,
}

data Styled {
  text: Text,
  font_size: Int,
  outline_width: F64,
  shadow_offset: F64,
  fill: Text,
  edge: Text,
}

data Document {
  headline: Text,
  width: Int,
  height: Int,
  font: Text,
  font_size: Int,
  outline_width: F64,
  units: Text,
  lines: List<Styled>,
  letters: List<Placed>,
}

Document is Json

spec fn Document.describes(self, composition: Composition, lines: [Line], font: Str) -> Bool {
  entries = composition.entries()
  first = composition.layouts.find_where(layout => layout is not none) else return false
  @headline == lines.map(line => line.text).join("\n")
    and (@width, @height) == (1280, 720)
    and @font == font
    and @lines.size == lines.size == composition.layouts.size
    and @font_size == @lines[first].font_size
    and identical(@outline_width, @lines[first].outline_width)
    and (every i, line in lines { @lines[i].describes(line, composition.layouts[i]) })
    and @letters.size == entries.size
    and every i, entry in entries { @letters[i].describes(entry) }
}

spec fn Styled.describes(self, line: Line, set: Layout?) -> Bool {
  @text == line.text and @fill == line.fill and @edge == line.edge and match set {
    some(layout) => @font_size == layout.size
      and identical(@outline_width, (layout.brief.outline * F64(layout.size)).round_to(2))
      and identical(@shadow_offset, (layout.brief.shadow * F64(layout.size)).round_to(2))
    none => @font_size == 0 and @outline_width == 0.0 and @shadow_offset == 0.0
  }
}

spec fn Placed.describes(self, entry: Entry) -> Bool {
  letter = entry.letter
  corners = letter.box?.corners else []
  @character == letter.text
    and (@line, @font_size) == (entry.line, entry.size)
    and identical((@x, @y, @angle), (letter.position.x, letter.position.y, letter.angle))
    and @box.size == corners.size
    and every i, corner in corners { is_corner_at(corner, Point { x: @box[i].0, y: @box[i].1 }) }
}

pub fn as_json(composition: Composition, lines: [Line], font: Str) -> Text {
  require lines.size == composition.layouts.size

  // Whatever the characters are, a reader accepts the file and finds the layout in it.
  claim json.try_decode<Document>(result) is some(found)
    and found.describes(composition, lines, font)

  styles = List.filled_by(lines.size, i => styled(lines[i], composition.layouts[i]))
  first = composition.layouts.find_where(layout => layout is not none)
    else panic("a headline that fits isn't blank")
  document = Document {
    headline: lines.map(line => line.text).join("\n"),
    width: frame_width,
    height: frame_height,
    font,
    font_size: styles[first].font_size,
    outline_width: styles[first].outline_width,
    units: "x and y are the middle of a letter's baseline, in pixels from the top left. "
      + "Its angle is in degrees, clockwise about that point.",
    lines: styles,
    letters: composition.entries().map(placed),
  }

  json.pretty(json.encode(document))
}

fn styled(line: Line, set: Layout?) -> Styled {
  claim result.describes(line, set)

  Styled {
    text: line.text,
    font_size: set?.size else 0,
    outline_width: set.map(layout => (layout.brief.outline * F64(layout.size)).round_to(2))
      else 0.0,
    shadow_offset: set.map(layout => layout.brief.shadow_offset(layout.size).round_to(2)) else 0.0,
    fill: line.fill,
    edge: line.edge,
  }
}

fn placed(entry: Entry) -> Placed {
  claim result.describes(entry)

  letter = entry.letter
  Placed {
    character: letter.text,
    line: entry.line,
    font_size: entry.size,
    x: letter.position.x,
    y: letter.position.y,
    angle: letter.angle,
    box: (letter.box?.corners else []).map(corner => (point_at(corner).x, point_at(corner).y)),
  }
}
