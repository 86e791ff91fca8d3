// What's painted and exported has to belong to the design that's on the screen at that moment.
import json
import test_tabs { BrowserTab, becomes_true, wait }
import ../helpers {
  choose_font, colors_at, download, drag, exported, hold, level, notices, open_design, verdict,
  wait_for_font, wide_font, with_text, yellow,
}
import ../png { read_png }
import ../rules/area { Area }
import ../rules/design { Design }
import ./fonts { FontFiles }

with test_tabs

// Whether this point of the thumbnail is in a letter, on the stage and in each preview.
fn is_painted(tab: BrowserTab, x: F64, y: F64) -> List<Bool> {
  colors_at(tab, x, y).map(color => color == yellow)
}

// The headline is one I, which is 34 pixels wide and stands within a few pixels of its path's
// middle.
fn expect_letter_only_at(tab: BrowserTab, place: (F64, F64), others: [(F64, F64)]) {
  letter = exported(tab, by_keys: true).letters[0]
  (x, y) = (letter.x, letter.y)
  expect x.is_near(place.0, 12.0) and y == place.1
  expect is_painted(tab, x, y - 70.0).all(it => it)
  for other in others {
    expect not is_painted(tab, other.0, other.1 - 70.0).any(it => it)
  }
}

test "the picture and the files follow a drag, its canceling, an undo and a redo" {
  set_time_limit(120s)
  start = (600.0, 400.0)
  moved = (750.0, 600.0)
  tab = open_design(with_text(level, "I"))
  hold(tab, (300.0, 400.0), (450.0, 600.0))
  expect_letter_only_at(tab, moved, [start])
  picture = read_png(download(tab, "Letters alone as PNG", by_keys: true))
  expect picture.pixel(750, 530).a == 255 and picture.pixel(600, 330).a == 0
  tab.press("escape")
  tab.pointer_up()
  expect_letter_only_at(tab, start, [moved])

  drag(tab, (300.0, 400.0), (450.0, 600.0))
  tab.click("Undo")
  expect_letter_only_at(tab, start, [moved])
  tab.click("Redo")
  expect_letter_only_at(tab, moved, [start])
}

test "they follow an area that's dragged over the letter, and another tab's change" {
  set_time_limit(120s)
  start = (600.0, 400.0)
  pushed = (290.0, 400.0)
  box = Area { kind: :box, left: 480, top: 500, right: 1200, bottom: 700 }
  tab = open_design(Design { ..with_text(level, "I"), areas: [box] })
  hold(tab, (600.0, 600.0), (600.0, 400.0))
  expect_letter_only_at(tab, pushed, [start])
  tab.store(:local, "design", json.encode(with_text(level, "I")))
  tab.pointer_up()
  expect_letter_only_at(tab, start, [pushed])
}

// The Wide font doesn't load until the test says so, and the Slab font fails to. A fake's
// `:timed_out` means that it has no answer yet.
type PoorConnection { has_sent_wide: Bool = false }

PoorConnection is FontFiles {
  fn load(self, css: Text) -> FontFiles.load {
    if css.contains("face-wide") and not @has_sent_wide { return :timed_out }
    if css.contains("face-slab") { :failed } else { :loaded }
  }
}

test "while a font loads, the last font's layout isn't shown or exported"
    with FontFiles = PoorConnection {} {
  set_time_limit(120s)
  tab = open_design(with_text(level, "I"))
  expect is_painted(tab, 600.0, 330.0).all(it => it) and tab.is_enabled("Export")
  tab.click("Wide")
  wait(1s)
  expect verdict(tab) == "Measuring the letters…" and tab.is_disabled("Export")
  expect not is_painted(tab, 600.0, 330.0).any(it => it)
  FontFiles.has_sent_wide = true
  wait_for_font(tab)
  expect exported(tab).font == "DejaVu Sans Bold"
}

test "a font that comes after it's been undone isn't used" with FontFiles = PoorConnection {} {
  set_time_limit(120s)
  tab = open_design(level)
  tab.click("Wide")
  tab.click("Undo")
  expect tab.is_enabled("Export")
  FontFiles.has_sent_wide = true
  wait(10s)
  expect exported(tab).font == "DejaVu Sans Condensed Bold"
}

test "a font that fails to load isn't named in the file" with FontFiles = PoorConnection {} {
  set_time_limit(120s)
  expect exported(open_design(Design { ..level, face: :slab })).font == "sans-serif"
}

const font_notice = "The font couldn’t be loaded, so the letters are in the browser’s sans-serif."

test "the page says that a font failed to load, until another is chosen"
    with FontFiles = PoorConnection {} {
  set_time_limit(120s)
  tab = open_design(Design { ..level, face: :slab })
  expect notices(tab) == [font_notice] and tab.is_enabled("Export")
  tab.click("Poster")
  wait_for_font(tab)
  expect notices(tab) == []
}

test "the notice shows just while the letters that would be exported are in sans-serif"
    with FontFiles = PoorConnection {} {
  set_time_limit(180s)
  tab = open_design(level)

  // These go from each of a good, a slow and a failed font to each of the others, and back by Undo.
  for button in ["Slab", "Wide", "Poster", "Wide", "Slab", "Poster", "Undo", "Undo", "Redo"] {
    tab.click(button)
    wait(1s)
    is_sans_serif = tab.is_enabled("Export") and exported(tab).font == "sans-serif"
    expect notices(tab) == if is_sans_serif { [font_notice] } else { [] }
  }
}

test "after a reload, a design waits for the artist's font, and isn't set in ours meanwhile"
    with FontFiles = PoorConnection {} {
  set_time_limit(120s)
  tab = open_design(level)
  choose_font(tab, "mine.woff", wide_font)
  expect becomes_true(
    10s,
    () => verdict(tab).starts_with("Fits at 119 px.") and tab.stored_file("font") is not none,
  )
  loads_before = FontFiles.load.calls.size
  tab.reload()
  wait_for_font(tab)
  expect FontFiles.load.calls[loads_before..].map(call => call.args.css.contains("own-font"))
    == [true]
  expect exported(tab).font == "mine.woff"
}
