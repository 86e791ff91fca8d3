import test_tabs { TestColor, css }
import ../helpers { drag, level, open_design, two_lines, with_text, yellow }
import ../rules/design { Line }
import ../rules/samples { design_of, level_line }

with test_tabs

test "each preview gives its letters' height, and a grade" {
  set_time_limit(120s)

  // At size 132 an H is 96.3 pixels high, and at 66 it's half that.
  tab = open_design(level)
  expect tab.texts(css(".reading"))
    == ["Clear 27.1 px letters", "Clear 12.6 px letters", "Clear 9.0 px letters"]
  drag(tab, (1100.0, 400.0), (600.0, 400.0))
  expect tab.texts(css(".reading"))
    == ["Clear 13.6 px letters", "Hard to read 6.3 px letters", "Mush 4.5 px letters"]
  tab.type("Headline", "")
  expect tab.texts(css(".reading")) == ["No headline", "No headline", "No headline"]
}

test "the previews paint the headline and the badge, and follow each change" {
  set_time_limit(120s)
  feed = css(".preview-feed canvas")
  tab = open_design(with_text(level, "I"))

  // The I stands on (600, 400), which is (169, 112) in this preview.
  expect tab.color_at(feed, 168.0, 95.0) == yellow
  tab.click("Badge")
  expect tab.color_at(feed, 333.0, 180.0) == TestColor { r: 17, g: 17, b: 17, a: 255 }
  tab.paste("Headline", "I".repeat(120))
  expect tab.color_at(feed, 168.0, 95.0) != yellow
}

test "a reversed path gets a warning" {
  set_time_limit(120s)
  tab = open_design(level)
  expect tab.count(css(".advice")) == 0
  tab.click("Reverse")
  expect tab.texts(css(".advice"))
    == ["10 letters are upside down. Try reversing or flattening the path."]
}

test "the previews grade the line whose letters are smallest, and name it" {
  set_time_limit(120s)
  expect open_design(two_lines).texts(css(".reading"))[2] == "Clear 8.8 px letters on line 2"

  // Small letters at size 110 are lower than capitals at 100.
  tab = open_design(design_of([
    level_line("", 100, 700, 200),
    Line { ..level_line("NO", 100, 700, 400), max_size: 100 },
    Line { ..level_line("xx", 100, 700, 600), max_size: 110 },
  ]))
  expect tab.texts(css(".reading"))[2] == "Hard to read 5.7 px letters on line 3"
}

test "the warnings cover every line that has letters" {
  set_time_limit(120s)
  tab = open_design(design_of([
    Line { ..level_line(" ", 100, 700, 100), edge: "#ffffff" },
    Line { ..level_line("NO", 100, 700, 300), edge: "#ffffff" },
    level_line("WAY", 700, 100, 400),
  ]))
  expect tab.texts(css(".advice")) == [
    "Line 2: The outline is close in tone to the letters, so they’ll blur into it.",
    "Line 3: 3 letters are upside down. Try reversing or flattening the path.",
  ]
}

test "with no outline, a shadow that's as pale as the letters gets a warning" {
  set_time_limit(120s)
  tab = open_design(level)
  tab.type("Edge", "#ffffff")
  expect tab.count(css(".advice")) == 0
  tab.type("Shadow", "5")
  expect tab.texts(css(".advice"))
    == ["The shadow is close in tone to the letters, so they’ll blur into it."]
}
