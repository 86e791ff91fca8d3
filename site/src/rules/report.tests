import ./area { Pixel }
import ./letter { Brief }
import ./samples { brief_along }

// Three characters that need care in a file, on a line that climbs 3 in every 4.
fn climbing() -> Layout {
  brief = Brief { ..brief_along([(100.0, 600.0), (900.0, 0.0)], "\" e\u{301}"), outline: 0.05 }
  layout.accept(brief, 100, [100.0, 150.0, 200.0]) else panic("they're far enough apart")
}

test "the CSV has a row for each character" {
  expect as_csv(climbing()).split_text("\r\n").list() == [
    "\u{feff}number,character,x,y,angle,font_size",
    `1,"""",180.00,540.00,-36.87,100`,
    "2, ,220.00,510.00,-36.87,100",
    "3,e\u{301},260.00,480.00,-36.87,100",
    "",
  ]
}

test "the JSON has each character, with its box" {
  read_back = json.decode<Document>(as_json(climbing(), "Blocks"))
  expect (read_back.font, read_back.font_size, read_back.outline_width) == ("Blocks", 100, 5.0)
  expect read_back.letters.map(it => it.character).join("") == read_back.headline
  expect read_back.letters[1]
    == Placed { character: " ", x: 220.0, y: 510.0, angle: -36.87, box: [] }

  // The box reaches 31 pixels to each side, 76 up and 6 down, and is turned by the slope.
  expect read_back.letters[0].box
    == [(109.6, 497.8), (159.2, 460.6), (208.4, 526.2), (158.8, 563.4)]
}

// The claims don't reach the digits that a number is printed with, or the names of the JSON's
// fields.
test "both files give back the very numbers that were checked" (from: Pixel, to: Pixel) {
  brief = brief_along([(F64(from.x), F64(from.y)), (F64(to.x), F64(to.y))], ",\n=")
  distances = [0.3, 0.5, 0.7].map(share => share * brief.curve.length())
  accepted = layout.accept(brief, 30, distances) else return
  table = csv.rows(as_csv(accepted), ',')
  document = json.parse(as_json(accepted, "Blocks"))
  expect document.at("headline").text() == ",\n=" and document.at("font_size").int() == 30
  for i, letter in accepted.letters {
    numbers: List<F64> = [letter.position.x, letter.position.y, letter.angle]
    item = document.at("letters").item(i)
    expect table[i + 1][2..5].filter_map(cell => cell.to_float()) == numbers
    expect ["x", "y", "angle"].map(name => item.at(name).float()) == numbers
  }
}
