import test_tabs { css }
import ../helpers { download, level, open_design, two_lines }
import ../rules/area { Pixel }
import ../rules/design { Design, Line }

with test_tabs

// At size 100 an H takes 75.293 pixels and a space 31.299, so these just fill a path of 182.
const downward = Design {
  ..level,
  lines: [Line { text: "H H", path: [Pixel { x: 500, y: 100 }, Pixel { x: 500, y: 282 }] }],
}

test "the table lists each character's position and angle, and follows the design" {
  set_time_limit(120s)
  tab = open_design(downward)
  tab.click("Every letter’s position and angle")
  expect tab.texts(css("tbody tr")) == [
    "1 H 500.00 137.65 90.00° – 1",
    "2 space 500.00 190.94 90.00° – 1",
    "3 H 500.00 244.24 90.00° – 1",
  ]
  tab.click("Reverse")
  expect tab.texts(css("tbody tr"))[0] == "1 H 500.00 244.35 -90.00° – 1"
  tab.type("Headline", "")
  expect tab.is_visible("They’ll be listed here once the headline fits.")
}

test "the CSV has the same figures as the table" {
  set_time_limit(120s)
  tab = open_design(downward)
  _ = download(tab, "Positions and angles as CSV")
  expect tab.downloads().map(file => file.name) == ["headline.csv"]
  expect tab.downloads()[0].text().split_text("\r\n").list()[1..] == [
    "1,H,500.00,137.65,90.00,100,1",
    "2, ,500.00,190.94,90.00,100,1",
    "3,H,500.00,244.24,90.00,100,1",
    "",
  ]
}

test "a headline that doesn't fit can't be exported" {
  set_time_limit(120s)
  tab = open_design(downward)
  expect tab.is_enabled("Export")
  tab.paste("Headline", "H".repeat(20))
  expect tab.is_disabled("Export")
}

test "the table goes line by line, and its numbers run on" {
  set_time_limit(120s)
  tab = open_design(two_lines)
  tab.click("Every letter’s position and angle")
  rows = tab.texts(css("tbody tr"))
  expect rows.size == 8 and rows[0] == "1 N 303.29 200.00 0.00° – 1"
  expect rows[2] == "3 N 148.19 400.00 0.00° – 2"
}
