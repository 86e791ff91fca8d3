import test_tabs { BrowserTab, TestColor, becomes_true, css, open_tab }
import ../helpers { level, open_design }

with test_tabs

// It's green, with red bands at the top and bottom that a crop to 16:9 removes.
const square: [u8] = embed "../fixtures/square.png"

fn is_green(tab: BrowserTab) -> Bool {
  tab.color_at(css(".preview-feed canvas"), 20.0, 4.0) == TestColor { g: 128, a: 255 }
}

test "a picture is cropped to the frame, and is kept until it's removed" {
  set_time_limit(120s)
  tab = open_design(level)
  tab.add_file("square.png", "image/png", square)
  tab.type(css(".inputs input[type=file]"), "square.png")
  expect becomes_true(10s, () => tab.is_visible("Now move the blocked areas over your subject."))
  expect is_green(tab)

  tab.reload()
  expect becomes_true(10s, () => is_green(tab))
  tab.click("Remove your picture")
  expect becomes_true(10s, () => not is_green(tab) and tab.stored_file("picture") is none)
}

test "a dropped file that isn't a picture is refused, and the last picture stays" {
  set_time_limit(120s)
  tab = open_design(level)
  tab.add_file("square.png", "image/png", square)
  tab.add_file("notes.png", "image/png", "not a picture")
  tab.drop_files(css("#stage"), ["square.png"])
  tab.drop_files(css("#stage"), ["notes.png"])
  expect becomes_true(10s, () => tab.is_visible("notes.png couldn’t be opened as a picture."))
  expect is_green(tab) and tab.stored_file("picture")?.name == "square.png"
}

test "a picture that's chosen in one tab is shown in the other" {
  set_time_limit(120s)
  tab = open_design(level)
  other = open_tab("/")
  other.add_file("square.png", "image/png", square)
  other.type(css(".inputs input[type=file]"), "square.png")
  expect becomes_true(10s, () => is_green(other))
  expect becomes_true(10s, () => is_green(tab))
}
