import test_tabs { css }
import ../helpers { level, open_design, verdict, with_path, with_text }
import ../rules/area { Pixel }

with test_tabs

const bowl: List<Pixel> = [
  Pixel { x: 400, y: 300 },
  Pixel { x: 600, y: 500 },
  Pixel { x: 800, y: 300 },
]

test "each letter has a box, and those that a bend has pushed on are marked and counted" {
  set_time_limit(120s)
  tab = open_design(with_path(with_text(level, "HHHHH"), bowl))
  expect tab.count(css(".letter-box")) == 5 and tab.count(css(".opened")) == 4
  expect verdict(tab).ends_with("4 gaps opened to keep letters clear.")
  tab.click("Reverse")
  expect tab.count(css(".letter-box")) == 5 and tab.count(css(".opened")) == 0
}

test "a headline that doesn't fit is shown only as a guide, as far as it got" {
  set_time_limit(120s)
  tab = open_design(with_text(level, "HI {"H".repeat(60)}"))
  expect tab.is_visible("The headline doesn’t fit")
  expect tab.texts(css(".ghost-letters text")).join("") == "HI"
  expect tab.count(css(".letter-box")) == 0
}

test "hiding the guides drops the selection, and adding an area brings them back" {
  set_time_limit(120s)
  tab = open_design(level)
  tab.click("Oval")
  tab.click("Guides")
  expect tab.count(css("#stage *")) == 0 and tab.is_disabled("Remove")
  tab.click("Box")
  expect tab.is_checked("Guides") and tab.count(css(".area")) == 2
}

test "a box is drawn round its letter" {
  set_time_limit(120s)

  // At size 200 the I's ink is 34 pixels wide and 146 high, and the box is a pixel more all round.
  tab = open_design(with_text(level, "I"))
  points = tab.attribute(css(".letter-box"), "points") else ""
  numbers = points.replace(" ", ",").split(',').list().filter_map(it => it.to_float())
  [left, top, right, _, _, bottom, _, _] = numbers else panic("a box has four corners")
  expect ((left + right) / 2.0).is_near(600.0, 8.0) and (right - left).is_near(36.0, 2.0)
  expect top.is_near(253.0, 1.0) and bottom == 401.0
}
