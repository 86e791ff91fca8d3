import ./area { Pixel }
import ./composition { compose }
import ./letter { Brief }
import ./samples { brief_along, level_line }

fn composed(layouts: [Layout?]) -> Composition { compose(layouts) else panic("they're apart") }

// The file doesn't have a line's path.
fn json_of(layouts: [Layout?]) -> Text {
  lines = layouts.map(line => level_line(line?.brief.headline.text else "  ", 0, 0, 0))
  as_json(composed(layouts), lines, "Blocks")
}

// Three characters that need care in a file, on a line that climbs 3 in every 4.
fn climbing() -> Layout {
  brief = Brief { ..brief_along([(100.0, 600.0), (900.0, 0.0)], "\" e\u{301}"), outline: 0.05 }
  layout.accept(brief, 100, [100.0, 150.0, 200.0]) else panic("they're far enough apart")
}

test "the CSV has a row for each character" {
  expect as_csv(composed([climbing()])).split_text("\r\n").list() == [
    "\u{feff}number,character,x,y,angle,font_size,line",
    `1,"""",180.00,540.00,-36.87,100,1`,
    "2, ,220.00,510.00,-36.87,100,1",
    "3,e\u{301},260.00,480.00,-36.87,100,1",
    "",
  ]
}

test "the JSON has each character, with its box" {
  read_back = json.decode<Document>(json_of([climbing()]))
  expect (read_back.font, read_back.font_size, read_back.outline_width) == ("Blocks", 100, 5.0)
  expect read_back.letters.map(it => it.character).join("") == read_back.headline
  expect read_back.letters[1] == Placed {
    character: " ",
    line: 1,
    font_size: 100,
    x: 220.0,
    y: 510.0,
    angle: -36.87,
    box: [],
  }

  // The box reaches 31 pixels to each side, 76 up and 6 down, and is turned by the slope.
  expect read_back.letters[0].box
    == [(109.6, 497.8), (159.2, 460.6), (208.4, 526.2), (158.8, 563.4)]
}

// The claims don't reach the digits that a number is printed with, or the names of the JSON's
// fields.
test "both files give back the very numbers that were checked" (from: Pixel, to: Pixel) {
  brief = brief_along([(F64(from.x), F64(from.y)), (F64(to.x), F64(to.y))], ",\n=")
  distances = [0.3, 0.5, 0.7].map(share => share * brief.curve.length())
  accepted = layout.accept(brief, 30, distances) else return
  table = csv.rows(as_csv(composed([accepted])), ',')
  document = json.parse(json_of([accepted]))
  expect document.at("headline").text() == ",\n=" and document.at("font_size").int() == 30
  for i, letter in accepted.letters {
    numbers: List<F64> = [letter.position.x, letter.position.y, letter.angle]
    item = document.at("letters").item(i)
    expect table[i + 1][2..5].filter_map(cell => cell.to_float()) == numbers
    expect ["x", "y", "angle"].map(name => item.at(name).float()) == numbers
  }
}

test "a blank line is listed with no size and no letters, and the top figures are the next line's" {
  read_back = json.decode<Document>(json_of([none, climbing(), none]))
  expect read_back.headline == "  \n\" e\u{301}\n  "
  expect (read_back.font_size, read_back.outline_width) == (100, 5.0)
  expect read_back.lines.map(it => (it.font_size, it.outline_width))
    == [(0, 0.0), (100, 5.0), (0, 0.0)]
  expect read_back.letters.map(it => it.line) == [2, 2, 2]
}

test "a shadow's offset has two decimals" {
  brief = Brief { ..brief_along([(100.0, 400.0), (900.0, 400.0)], "A"), shadow: 0.07 }
  expect json_of([layout.accept(brief, 97, [100.0])]).contains(`"shadow_offset": 6.79,`)
}
