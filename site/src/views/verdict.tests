import test_tabs { css }
import ../helpers { level, open_design, two_lines, verdict, yellow }
import ../rules/design { Design, Line, Lines }
import ../rules/samples { design_of, level_line }

with test_tabs

fn verdict_with_no_outline(lines: Lines) -> Text { verdict(open_design(Design { ..level, lines })) }

test "the verdict gives each line's size" {
  set_time_limit(120s)
  tab = open_design(two_lines)
  expect verdict(tab)
    == "Fits at 200 px on line 1, 128 px on line 2. 8 characters placed, with no overlaps."
  expect tab.count(css(".letter-box")) == 7
}

test "of two lines that would overlap, the lower one shrinks, whichever comes first" {
  set_time_limit(120s)
  (upper, lower) = (level_line("HHHHH", 240, 1040, 300), level_line("HHHHH", 240, 1040, 420))
  expect verdict_with_no_outline([upper, lower])
    .starts_with("Fits at 200 px on line 1, 161 px on line 2.")
  expect verdict_with_no_outline([lower, upper])
    .starts_with("Fits at 161 px on line 1, 200 px on line 2.")
}

test "a small line isn't squeezed for a large one" {
  set_time_limit(120s)
  lines: Lines = [level_line("HHHHH", 40, 840, 400), level_line("HHHHH", 640, 1000, 400)]
  expect verdict_with_no_outline(lines).starts_with("Fits at 164 px on line 1, 95 px on line 2.")
}

const no_way = level_line("NO WAY", 100, 700, 400)

test "a line that can't be set is named, and the others are only shown among the guides" {
  set_time_limit(120s)
  (text, report) = each(
    ("HHHH", "Won’t fit. Even at 28 px there’s no room on line 2 for HHHH. "),
    ("שלום", "Can’t set right-to-left text. It has the letter ש (U+05E9) on line 2, "),
    ("\u{378}", "Missing from the font. It has no shape for \u{378} (U+0378) on line 2. "),
  )
  tab = open_design(design_of([no_way, level_line(text, 100, 140, 200)]))
  expect verdict(tab).starts_with(report) and tab.is_disabled("Export")
  expect tab.texts(css(".ghost-letters text")).join("") == "NOWAY"
  expect tab.count(css(".letter-box")) == 5
}

test "a blank line doesn't stop the others from being painted, and one that won't fit does" {
  set_time_limit(120s)
  text = each("   ", "HHHH")
  tab = open_design(design_of([no_way, level_line(text, 100, 140, 200)]))
  in_the_n = tab.color_at(css(".preview-feed canvas"), 33.0, 102.0)
  expect (in_the_n == yellow) == text.is_blank()
  fits = "Fits at 128 px on line 1. Line 2 is blank. 6 characters placed, with no overlaps."
  expect (verdict(tab) == fits) == text.is_blank()
}

test "if lines lack room only together, the later one won't fit" {
  set_time_limit(120s)
  line = level_line("HHHH", 100, 200, 400)
  expect verdict(open_design(design_of([line]))).starts_with("Fits at 31 px.")
  tab = open_design(design_of([line, line]))
  expect verdict(tab).starts_with("Won’t fit. Even at 28 px, line 2 runs into another line.")
  expect tab.is_disabled("Export") and tab.is_visible("The headline doesn’t fit")
}

test "three lines can have 150 characters between them" {
  set_time_limit(120s)
  rows = [200, 400, 600].map(y => level_line("I".repeat(50), 40, 1240, y))
  expect verdict(open_design(design_of(rows)))
    .starts_with("Fits at 61 px on line 1, 61 px on line 2, 61 px on line 3. 150 characters")
  one_more = design_of(rows[..2] + [Line { ..rows[2], text: "I".repeat(51) }])
  expect verdict(open_design(one_more)).starts_with("Too long. It has 151 characters, ")
}
