import test_tabs { BrowserTab, TestColor, becomes_true, css, open_tab, role, wait }
import ../helpers {
  choose_picture, level, open_design, saved, square, two_lines, verdict, wait_for_font,
}
import ../rules/design { Line, sample }
import ../rules/presets { Preset }

with test_tabs

fn is_green(tab: BrowserTab) -> Bool {
  tab.color_at(css(".preview-feed canvas"), 20.0, 4.0) == TestColor { g: 128, a: 255 }
}

test "a picture is cropped to the frame, and is kept until it's removed" {
  set_time_limit(120s)
  tab = open_design(level)
  choose_picture(tab, "square.png", square)
  expect becomes_true(10s, () => tab.is_visible("Now move the blocked areas over your subject."))
  expect is_green(tab)

  tab.reload()
  expect becomes_true(10s, () => is_green(tab))
  tab.click("Remove your picture")
  expect becomes_true(10s, () => not is_green(tab) and tab.stored_file("picture") is none)
}

test "a dropped file that isn't a picture is refused, and the last picture stays" {
  set_time_limit(120s)
  tab = open_design(level)
  tab.add_file("square.png", "image/png", square)
  tab.add_file("notes.png", "image/png", "not a picture")
  tab.drop_files(css("#stage"), ["square.png"])
  tab.drop_files(css("#stage"), ["notes.png"])
  expect becomes_true(10s, () => tab.is_visible("notes.png couldn’t be opened as a picture."))
  expect is_green(tab) and tab.stored_file("picture")?.name == "square.png"
}

test "a picture that's chosen in one tab is shown in the other" {
  set_time_limit(120s)
  tab = open_design(level)
  other = open_tab("/")
  choose_picture(other, "square.png", square)
  expect becomes_true(10s, () => is_green(other))
  expect becomes_true(10s, () => is_green(tab))
}

fn current(tab: BrowserTab) -> List<Text> { tab.texts(css(".line-field.current label")) }

test "a line is added, changed by itself, removed, brought back and kept" {
  set_time_limit(120s)
  tab = open_design(sample)
  tab.click("Every letter’s position and angle")
  letters = tab.texts(css("tbody tr"))
  tab.click("Add line")
  expect tab.texts(css("tbody tr")) == letters
    and tab.is_focused("Line 2")
    and current(tab) == ["2"]

  tab.type("Line 2", "OOPS")
  tab.click("White on black")
  tab.click("Shapes")
  tab.click(role(:menuitem, "Smile"))
  oops = Line { text: "OOPS", path: Preset.smile.path(), fill: "#ffffff", edge: "#000000" }
  expect saved(tab).lines == [sample.lines[0], oops] and verdict(tab).starts_with("Fits")

  tab.click("Remove line 1")
  expect saved(tab).lines == [oops] and tab.value("Headline") == "OOPS"
  expect not tab.is_visible("Remove line 1")
  tab.click("Undo")
  tab.reload()
  wait_for_font(tab)
  expect saved(tab).lines == [sample.lines[0], oops] and tab.value("Line 2") == "OOPS"
}

test "the settings and the path tools follow the field that was chosen" {
  set_time_limit(120s)
  tab = open_design(two_lines)
  expect current(tab) == ["1"] and tab.value("Fill") == "#ffe83d"
  tab.focus("Line 2")
  expect current(tab) == ["2"] and tab.value("Fill") == "#e0182d"
  tab.type("Largest size", "60")
  tab.type("Edge", "#0000ff")
  tab.click("Reverse")
  second = two_lines.lines[1]
  expect saved(tab).lines == [
    two_lines.lines[0],
    Line { ..second, max_size: 60, edge: "#0000ff", path: second.path.reversed() },
  ]
}

test "there are at most three lines, and the current one stays so when another is removed" {
  set_time_limit(120s)
  tab = open_design(two_lines)
  tab.click("Add line")
  expect tab.is_disabled("Add line")
  tab.focus("Line 2")
  tab.click("Remove line 1")
  expect current(tab) == ["1"] and tab.value("Line 1") == "NO WAY" and tab.is_enabled("Add line")
}

test "quick typing in two lines is undone a line at a time" {
  set_time_limit(120s)
  tab = open_design(two_lines)
  tab.type("Line 1", "A")
  tab.type("Line 2", "B")
  tab.click("Undo")
  expect saved(tab).lines.map(line => line.text) == ["A", "NO WAY"]
}

test "however the current line goes, another takes over" {
  set_time_limit(120s)
  tab = open_design(level)
  tab.click("Add line")
  tab.focus("Point 2")
  button = each("Undo", "Start over", "Remove line 2")
  clicked_in = if button == "Remove line 2" { open_tab("/") } else { tab }
  clicked_in.click(button)
  wait(100ms)
  tab.click("Red on white")
  expect saved(tab).lines.map(line => line.fill) == ["#e0182d"] and tab.is_disabled("Remove")
}
