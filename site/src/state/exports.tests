import csv
import test_tabs { BrowserTab, TestColor, css }
import ../helpers {
  across, download, exported, level, open_design, plum, two_lines, verdict, white, with_text,
  yellow,
}
import ../png { read_png }
import ../rules/area { Area }
import ../rules/design { sample }
import ../rules/samples { design_of, level_line }

with test_tabs

test "each item of the menu gives a file of its own name" {
  set_time_limit(120s)
  tab = open_design(sample)
  tab.click("Export")
  items = tab.texts(css("[role=menuitem]"))
  tab.press("escape")
  for item in items { _ = download(tab, item) }
  expect tab.downloads().map(file => file.name)
    == ["thumbnail.png", "headline.png", "headline.json", "headline.csv"]
}

test "the thumbnail has the picture and the letters, and no badge" {
  set_time_limit(120s)
  tab = open_design(Design { ..with_text(level, "I"), areas: sample.areas[2..] })
  picture = read_png(download(tab, "Thumbnail as PNG"))
  expect (picture.width, picture.height) == (1280, 720)
  expect picture.pixel(600, 340) == yellow

  // The cook's jacket is white, and the corner is purple.
  expect picture.pixel(500, 700) == white
  expect picture.pixel(1184, 640).r > 80
}

fn exported_rows(tab: BrowserTab) -> List<List<Text>> {
  csv.rows(download(tab, "Positions and angles as CSV").utf8_lossy(), ',')[1..]
}

test "spaces at the ends of a headline move nothing, and are still exported" {
  set_time_limit(120s)
  short = design_of([level_line("NO WAY", 100, 700, 400)])
  plain = exported_rows(open_design(short))
  expect (plain[0][2], plain[5][2]) == ("148.19", "653.92")

  text = "   NO WAY{" ".repeat(80)}"
  tab = open_design(with_text(short, text))
  expect verdict(tab) == "Fits at 128 px. 89 characters placed, with no overlaps."
  rows = exported_rows(tab)
  for i, row in plain { expect rows[3 + i][1..] == row[1..] }
  expect rows.map(row => row[1]).join("") == text
  expect exported(tab).letters.map(letter => letter.character) == rows.map(row => row[1])
  tab.type("Headline", "   ")
  expect verdict(tab) == "Type a headline, and it will follow the path."
}

// Whether each letter is on the left of a box in the middle of the path.
fn sides_of(tab: BrowserTab) -> List<Bool> {
  exported(tab).letters.filter_map(letter => letter.box.first().map(corner => corner.0 < 640.0))
}

test "a no-break space keeps its words on one side of the subject, and keeps its width" {
  set_time_limit(120s)
  subject = Area { kind: :box, left: 560, top: 200, right: 720, bottom: 600 }
  tab = open_design(Design { ..across("10 KM"), areas: [subject] })
  expect verdict(tab).starts_with("Fits at 200 px.") and sides_of(tab) == [true, true, false, false]
  for (text, letters) in [("10\u{a0}KM", 4), ("QUOI\u{202f}?", 5)] {
    tab.type("Headline", text)
    sides = sides_of(tab)
    expect sides == List.filled(letters, sides[0])
  }

  joined = exported_rows(open_design(across("10\u{a0}KM")))
  expect joined.map(row => row[2..])
    == exported_rows(open_design(across("10 KM"))).map(row => row[2..])
}

test "the JSON and the CSV have every line" {
  set_time_limit(120s)
  tab = open_design(two_lines)
  document = exported(tab)
  expect document.headline == "NO\nNO WAY"
  expect document.font_size == 200 and document.outline_width == 12.0
  for i, (size, outline) in [(200, 12.0), (128, 7.68)] {
    (item, line) = (document.lines[i], two_lines.lines[i])
    expect (item.font_size, item.outline_width) == (size, outline)
    expect item.text == line.text and item.fill == line.fill and item.edge == line.edge
  }

  letters = document.letters.map(letter => (letter.line, letter.font_size, letter.x))
  expect letters.size == 8 and letters[0] == (1, 200, 303.29) and letters[2] == (2, 128, 148.19)
  expect exported_rows(tab).last()?.join(",") == "8,Y,653.92,400.00,0.00,128,2"
}

test "a blank line is in the JSON, and has no letters" {
  set_time_limit(120s)
  tab = open_design(design_of([
    level_line("NO WAY", 100, 700, 400), level_line("   ", 100, 140, 200),
  ]))
  document = exported(tab)
  expect document.letters.size == 6 and document.lines[1].text == "   "
}

test "both pictures have every line, in its own colors" {
  set_time_limit(120s)
  picture =
    read_png(download(open_design(two_lines), each("Thumbnail as PNG", "Letters alone as PNG")))

  // These are in the left stem of each N, and in the outline under it.
  expect picture.pixel(258, 150) == yellow
  expect picture.pixel(258, 205) == plum
  expect picture.pixel(120, 370) == TestColor { r: 0xe0, g: 0x18, b: 0x2d, a: 255 }
  expect picture.pixel(120, 404) == white
}
