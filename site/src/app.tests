import json
import test_tabs { BrowserTab, css, open_tab, wait }
import ./helpers {
  across, download, level, notices, open_design, saved, saved_path, two_lines, verdict,
  wait_for_font, with_text,
}
import ./rules/design { Design, Line, sample }
import ./rules/samples { level_line }

with test_tabs

test "a first visit shows a headline that fits" {
  set_time_limit(120s)
  tab = open_tab("/")
  wait_for_font(tab)
  expect verdict(tab)
    == "Fits at 97 px. 22 characters placed, with no overlaps. "
      + "7 gaps opened to keep letters clear."
  expect notices(tab) == []
  expect tab.texts(css(".reading"))
    == ["Clear 19.9 px letters", "Clear 9.3 px letters", "Hard to read 6.6 px letters"]
}

test "the README's example runs as shown" {
  set_time_limit(120s)
  tab = open_tab("/")
  wait_for_font(tab)
  tab.type("Headline", "NO WAY")
  tab.click("Wrap subject")
  expect verdict(tab).starts_with("Fits at 200 px. 6 characters placed, with no overlaps.")
  expect saved_path(tab) == [(181, 292), (375, 197), (640, 162), (905, 197), (1099, 292)]
  rows = download(tab, "Positions and angles as CSV").utf8_lossy().lines()
  expect rows.size == 7 and rows[0].ends_with("number,character,x,y,angle,font_size,line")
  expect rows[1] == "1,N,244.77,252.05,-28.89,200,1" and rows[6] == "6,Y,1006.95,237.30,26.20,200,1"
}

test "the size follows the headline, and an accent doesn't count as a character" {
  set_time_limit(120s)
  tab = open_design(level)
  expect verdict(tab) == "Fits at 132 px. 10 characters placed, with no overlaps."
  tab.type("Headline", "H\u{302}".repeat(20))
  expect verdict(tab) == "Fits at 66 px. 20 characters placed, with no overlaps."
}

test "a headline that's blank, won't fit or is too long says so, and stays in its field" {
  set_time_limit(120s)
  tab = open_design(level)
  tab.type("Headline", " ")
  expect verdict(tab) == "Type a headline, and it will follow the path."

  // At size 28 the path holds 47 of these letters. The space that's in the field takes no room.
  tab.paste("Headline", "{"H".repeat(44)} NO ROOM")
  expect verdict(tab).starts_with("Won’t fit. Even at 28 px there’s no room for ROOM. ")
  tab.type("Headline", "")
  tab.paste("Headline", "{"H".repeat(45)} NO ROOM")
  expect verdict(tab).starts_with("Won’t fit. Even at 28 px there’s no room for NO ROOM. ")

  tab.type("Headline", "")
  tab.paste("Headline", "H".repeat(5000))
  expect verdict(tab) == "Too long. It has 5,000 characters, and the most that can be set is 150."
  expect tab.value("Headline").size == 5000
}

test "right-to-left text is refused, and a direction mark isn't" {
  set_time_limit(120s)
  (text, letter) = each(("TOP 10 שלום", "ש (U+05E9)"), ("مرحبا", "م (U+0645)"))
  tab = open_design(across(text))
  expect verdict(tab).starts_with("Can’t set right-to-left text. It has the letter {letter}, ")
  expect tab.is_disabled("Export") and tab.texts(css(".reading")).all(it => it == "No headline")
  expect tab.is_visible("Right-to-left text can’t be set") and tab.count(css(".letter-box")) == 0
  tab.type("Headline", "A\u{200f}B\u{61c}C")
  expect verdict(tab) == "Fits at 200 px. 5 characters placed, with no overlaps."
}

test "a burst of typing is undone and redone as one step" {
  set_time_limit(120s)
  tab = open_design(level)
  expect tab.is_disabled("Undo") and tab.is_disabled("Redo")
  tab.type("Headline", "ONE")
  wait(2s)
  tab.type("Headline", "TWO")
  tab.click("Undo")
  expect tab.value("Headline") == "ONE" and saved(tab).lines[0].text == "ONE"
  tab.press("ctrl+z")
  expect tab.value("Headline") == level.lines[0].text and tab.is_disabled("Undo")
  tab.press("ctrl+shift+z")
  tab.click("Redo")
  expect tab.value("Headline") == "TWO" and tab.is_disabled("Redo")
}

test "the keys undo and redo the removal of a line, from the field that gets the focus" {
  set_time_limit(120s)
  tab = open_design(sample)
  for (field, text) in [("Line 2", "BIG"), ("Line 3", "NEWS")] {
    tab.click("Add line")
    tab.type(field, text)
  }

  tab.click("Remove line 3")
  for redo in ["ctrl+shift+z", "ctrl+y"] {
    tab.press("ctrl+z")
    expect saved(tab).texts() == [sample.lines[0].text, "BIG", "NEWS"]
    tab.press(redo)
    expect saved(tab).texts() == [sample.lines[0].text, "BIG"]
  }
}

test "Ctrl+Z in a line's field undoes Stack" {
  set_time_limit(120s)
  text = "I SURVIVED 100 DAYS IN THE ARCTIC"
  tab = open_design(sample)
  if each(true, false) {
    tab.type("Headline", text)
  } else {
    tab.press_in("Headline", "ctrl+a")
    tab.paste("Headline", text)
  }

  tab.click("Stack")
  tab.click("Line 1")
  tab.press("ctrl+z")
  expect saved(tab) == with_text(sample, text) and tab.value("Headline") == text
}

fn expect_to_have(tab: BrowserTab, design: Design) {
  expect saved(tab) == design
  for i, text in design.texts() { expect tab.value(css("#line-{i + 1}")) == text }
}

test "wherever the focus is, each key takes one step through the designs that there were" {
  set_time_limit(240s)
  tab = open_design(two_lines)
  tab.click("Every letter’s position and angle")
  tab.type("Line 1", "GO")
  before = saved(tab)
  tab.type("Line 2", "ON")
  after = saved(tab)

  // Tab goes round every control of the page, and back to this one.
  tab.focus("Start over")
  loop {
    for redo in ["ctrl+shift+z", "ctrl+y"] {
      tab.press("ctrl+z")
      expect_to_have(tab, before)
      tab.press(redo)
      expect_to_have(tab, after)
    }

    tab.press("tab")
    if tab.is_focused("Start over") { break }
  }
}

test "from a field, the keys go back and forth through every kind of change" {
  set_time_limit(240s)
  tab = open_design(two_lines)
  var designs: List<Design> = [two_lines]
  for step in ["Add line", "Line 3", "Oval", "Line 1", "Remove line 2", "Stack", "Start over"] {
    if step.starts_with("Line") { tab.type(step, "GO ON") } else { tab.click(step) }
    designs.push(saved(tab))
  }

  for earlier in reverse designs[..designs.size - 1] {
    tab.press_in(css("#line-1"), "ctrl+z")
    expect_to_have(tab, earlier)
  }

  // With nothing left to undo, the key does no more than the button would.
  tab.press_in("Line 2", "ctrl+z")
  expect_to_have(tab, two_lines)
  for later in designs[1..] {
    tab.press_in(css("#line-1"), "ctrl+y")
    expect_to_have(tab, later)
  }
}

test "the design outlasts a reload, and follows another tab" {
  set_time_limit(120s)
  tab = open_design(level)
  tab.type("Headline", "KEPT")
  other = open_tab("/")
  expect other.value("Headline") == "KEPT"
  other.type("Headline", "CHANGED")
  wait(100ms)
  expect tab.value("Headline") == "CHANGED" and tab.is_disabled("Undo")
  tab.reload()
  expect tab.value("Headline") == "CHANGED"
}

// This is the sample as the page saved it when a headline had only one line.
const one_line_sample = `{"text":"CRÈME BRÛLÉE DISASTER!","path":[{"x":50,"y":560},`
  + `{"x":290,"y":400},{"x":640,"y":160},{"x":990,"y":400},{"x":1230,"y":560}],"areas":[`
  + `{"kind":"oval","left":440,"top":212,"right":840,"bottom":632},`
  + `{"kind":"box","left":430,"top":612,"right":850,"bottom":720},`
  + `{"kind":"badge","left":1104,"top":632,"right":1264,"bottom":704}],"face":"poster",`
  + `"fill":"#ffe83d","edge":"#1d0b2b","max_size":200,"outline":6,"tracking":0,"may_jump":true}`

test "a design from before there were lines opens as one line, with all of its settings" {
  set_time_limit(120s)
  tab = open_design(level)
  tab.store(:local, "design", one_line_sample)
  tab.reload()
  wait_for_font(tab)
  expect verdict(tab).starts_with("Fits at 97 px. 22 characters") and notices(tab) == []

  unusual = `{"text":"HI","path":[{"x":1,"y":300},{"x":900,"y":300}],"areas":[],"face":"slab",`
    + `"fill":"#010203","edge":"#040506","max_size":77,"outline":3,"tracking":9,"may_jump":false}`
  tab.store(:local, "design", unusual)
  tab.type("Headline", "HO")
  line = Line { ..level_line("HO", 1, 900, 300), max_size: 77, fill: "#010203", edge: "#040506" }
  expect saved(tab)
    == Design { lines: [line], areas: [], face: :slab, outline: 3, tracking: 9, may_jump: false }
}

// This is the sample as the page saved it before there were shadows.
const shadowless_sample = `{"stet_version":2,"lines":[{"text":"CRÈME BRÛLÉE DISASTER!","path":[`
  + `{"x":50,"y":560},{"x":290,"y":400},{"x":640,"y":160},{"x":990,"y":400},{"x":1230,"y":560}],`
  + `"max_size":200,"fill":"#ffe83d","edge":"#1d0b2b"}],"areas":[`
  + `{"kind":"oval","left":440,"top":212,"right":840,"bottom":632},`
  + `{"kind":"box","left":430,"top":612,"right":850,"bottom":720},`
  + `{"kind":"badge","left":1104,"top":632,"right":1264,"bottom":704}],"face":"poster",`
  + `"outline":6,"tracking":0,"may_jump":true}`

test "a design from before there were shadows opens with none" {
  set_time_limit(120s)
  tab = open_design(level)
  tab.store(:local, "design", shadowless_sample)
  tab.reload()
  wait_for_font(tab)
  expect verdict(tab).starts_with("Fits at 97 px. 22 characters") and notices(tab) == []
  expect tab.value("Shadow") == "0"
}

const design_notice = "Your saved design couldn’t be read, so this is the sample."

test "the page still works if what's saved is damaged, or nothing more can be saved" {
  set_time_limit(120s)
  tab = open_design(level)
  tab.store(:local, "design", `{"text": "X", "path": [], "areas": []}`)
  tab.reload()
  wait_for_font(tab)
  expect tab.value("Headline") == "CRÈME BRÛLÉE DISASTER!"
  expect notices(tab) == [design_notice]
  tab.set_storage_full(true)
  tab.type("Headline", "HI")
  expect verdict(tab).contains(" 2 characters placed, with no overlaps.")
  expect notices(tab) == []
}

test "however a design is damaged, the notice shows just while the sample stands in for it" {
  set_time_limit(120s)
  good = json.encode(level)
  damaged = each("", "null", good.first_bytes(30), good.replace("1100", "9999"))
  tab = open_design(sample)
  expect notices(tab) == []

  // First it's another tab that saves it.
  tab.store(:local, "design", damaged)
  expect notices(tab) == [design_notice]
  tab.reload()
  expect notices(tab) == [design_notice] and tab.value("Headline") == sample.lines[0].text
  tab.type("Headline", "HI")
  expect notices(tab) == []
  tab.click("Undo")
  expect notices(tab) == [] and saved(tab) == sample
}

test "starting over brings back the sample, and can be undone" {
  set_time_limit(120s)
  tab = open_design(level)
  tab.click("Start over")
  expect saved(tab) == sample
  tab.click("Undo")
  expect saved(tab) == level
}

test "the page fits a phone, even with a long word left over and the table open" {
  set_time_limit(120s)
  tab = open_design(sample)
  tab.resize(360, 740)
  tab.click("Every letter’s position and angle")
  expect not tab.overflows_horizontally(css("html"))
  tab.type("Headline", "")
  tab.paste("Headline", "W".repeat(140))
  expect verdict(tab).starts_with("Won’t fit.") and not tab.overflows_horizontally(css("html"))
}

test "random use never breaks the page" {
  set_time_limit(180s)
  open_design(sample).run_random_steps(60)
}
