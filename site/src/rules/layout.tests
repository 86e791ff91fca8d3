import ./samples { blocked_box, brief_along, level_brief }

// At size 100, each of these letters has a box that's 52 pixels wide and 72 high.

test "letters are accepted with a gap between their boxes, and not if they touch" {
  expect accept(level_brief("AB"), 100, [100.0, 152.5]) is not none
  expect accept(level_brief("AB"), 100, [100.0, 152.0]) is none
}

test "letters that aren't neighbors can't overlap either" {
  expect accept(level_brief("A B"), 100, [100.0, 120.0, 140.0]) is none
}

test "letters have to be in order, and on the curve" {
  expect accept(level_brief("AB"), 100, [300.0, 100.0]) is none
  expect accept(level_brief("AB"), 100, [100.0, 1001.0]) is none
  expect accept(level_brief("AB"), 100, [-1.0, 100.0]) is none
  expect accept(level_brief("AB"), 100, [100.0, F64.nan()]) is none
}

test "only a character that takes no room can share its neighbor's place" {
  expect accept(level_brief(" A "), 100, [100.0, 100.0, 100.0]) is not none
  expect accept(level_brief(" A "), 100, [100.0, 100.0, 99.0]) is none
  expect accept(level_brief("A B"), 100, [100.0, 100.0, 200.0]) is none
  expect accept(level_brief("A B"), 100, [100.0, 200.0, 200.0]) is none
}

test "a letter can't be in a blocked area, but a space can" {
  brief = Brief { ..level_brief("A B"), blocked: [blocked_box(300, 300, 400, 500)] }
  expect accept(brief, 100, [173.0, 250.0, 327.0]) is not none
  expect accept(brief, 100, [174.0, 250.0, 327.0]) is none
  expect accept(brief, 100, [173.0, 250.0, 326.0]) is none
}

test "a letter can't stick out of the frame" {
  brief = brief_along([(100.0, 71.0), (1100.0, 71.0)], "A")
  expect accept(brief, 100, [100.0]) is not none
  expect accept(brief, 101, [100.0]) is none
}

test "only a space can go without a box" {
  expect accept(level_brief("A B"), 100, [100.0, 200.0, 300.0]) is not none
  expect accept(level_brief("AØB"), 100, [100.0, 200.0, 300.0]) is none
}
