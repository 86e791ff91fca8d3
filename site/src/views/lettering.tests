import test_tabs { TestColor, becomes_true, css, open_tab }
import ../helpers { choose_font, level, open_design, saved, verdict, wide_font, with_text }
import ../rules/area { Area }
import ../rules/design { Design, Line }

with test_tabs

test "another font is measured afresh" {
  set_time_limit(120s)

  // In the Wide font an H takes 0.837 em.
  tab = open_design(level)
  tab.click("Wide")
  expect becomes_true(10s, () => verdict(tab).starts_with("Fits at 119 px."))
  tab.click("Undo")
  expect becomes_true(10s, () => verdict(tab).starts_with("Fits at 132 px."))
}

test "each slider changes the fit, and is undone by itself" {
  set_time_limit(120s)
  tab = open_design(level)

  // Ten letters and nine gaps take 7.53 + 9 × 0.2 ems, and then 9 × 0.1 more.
  tab.type("Spacing", "20")
  expect verdict(tab).starts_with("Fits at 107 px.")
  tab.type("Outline", "10")
  expect verdict(tab).starts_with("Fits at 97 px.")
  tab.type("Largest size", "70")
  tab.type("Largest size", "60")
  expect verdict(tab).starts_with("Fits at 60 px.")
  expect tab.texts(css(".amount")) == ["60 px", "10%", "0%", "20%"]
  tab.click("Undo")
  expect saved(tab) == Design { ..level, tracking: 20, outline: 10 }
}

test "the shadow is undone by itself, follows another tab, and goes with Start over" {
  set_time_limit(120s)
  tab = open_design(level)
  expect (tab.attribute("Shadow", "min"), tab.attribute("Shadow", "max")) == (some("0"), some("20"))
  tab.type("Outline", "3")
  tab.type("Shadow", "19")
  tab.type("Shadow", "20")
  expect saved(tab) == Design { ..level, outline: 3, shadow: 20 }
  tab.click("Undo")
  expect saved(tab) == Design { ..level, outline: 3 } and tab.value("Shadow") == "0"

  open_tab("/").type("Shadow", "7")
  expect becomes_true(10s, () => tab.value("Shadow") == "7")
  tab.click("Start over")
  expect tab.value("Shadow") == "0" and saved(tab).shadow == 0
}

test "words jump over an area only if they may" {
  set_time_limit(120s)
  box = Area { kind: :box, left: 500, top: 300, right: 700, bottom: 500 }
  line = Line { ..level.lines[0], text: "HHHH HHHH", max_size: 125 }
  tab = open_design(Design { ..level, lines: [line], areas: [box] })
  expect verdict(tab).starts_with("Fits at 125 px.")

  // The whole headline is 6.34 ems, and has to go in 400 pixels.
  tab.click("Let words jump over blocked areas")
  expect verdict(tab).starts_with("Fits at 63 px.")
}

test "the letters are painted in the chosen colors" {
  set_time_limit(120s)
  feed = css(".preview-feed canvas")
  tab = open_design(Design { ..with_text(level, "I"), outline: 12 })
  tab.click("Red on white")
  expect tab.color_at(feed, 168.0, 95.0) == TestColor { r: 0xe0, g: 0x18, b: 0x2d, a: 255 }
  tab.type("Edge", "#0000ff")
  expect tab.color_at(feed, 168.0, 115.0) == TestColor { b: 255, a: 255 }
  tab.type("Fill", "#000080")
  expect tab.color_at(feed, 168.0, 95.0) == TestColor { b: 128, a: 255 }
  expect tab.has_text(css(".advice"), "close in tone")
}

test "the artist's own font is used and kept, and a file that isn't a font is refused" {
  set_time_limit(120s)
  tab = open_design(Design { ..level, face: :own })
  expect verdict(tab).starts_with("Fits at 132 px.") and not tab.is_visible("Yours")

  choose_font(tab, "mine.woff", wide_font)
  expect becomes_true(10s, () => verdict(tab).starts_with("Fits at 119 px."))
  choose_font(tab, "broken.ttf", "not a font")
  expect becomes_true(10s, () => tab.is_visible("broken.ttf couldn’t be opened as a font."))

  tab.reload()
  expect becomes_true(10s, () => verdict(tab).starts_with("Fits at 119 px."))
  expect tab.attribute("Yours", "aria-pressed") == "true"
}

test "a pasted word isn't torn in two at a soft hyphen" {
  set_time_limit(120s)
  box = Area { kind: :box, left: 500, top: 300, right: 700, bottom: 500 }
  tab = open_design(Design { ..with_text(level, "HHHH\u{ad}HHHH"), areas: [box] })

  // From its start to the end of its ink, the word is 5.94 ems, and has to go in 400 pixels.
  expect verdict(tab) == "Fits at 67 px. 9 characters placed, with no overlaps."
  tab.type("Headline", "HHHHHHHH")
  expect verdict(tab) == "Fits at 67 px. 8 characters placed, with no overlaps."
}
