// What the page tests share.
import json
import test_tabs { BrowserTab, becomes_true, css, open_blank_tab, role }
import ./rules/design { Design, Line, Route }
import ./rules/samples { design_of, level_line }

// In the Poster font, an H takes 0.753 em of the line and is 0.729 em high. So ten of them fill
// this path of 1,000 pixels at size 132.
pub const level = Design {
  lines: [level_line("HHHHHHHHHH", 100, 1100, 400)],
  areas: [],
  outline: 0,
}

// A path across the whole frame, with every setting at its default.
pub fn across(text: Str) -> Design { design_of([level_line(text, 40, 1240, 400)]) }

pub const two_lines = design_of([
  level_line("NO", 100, 700, 200),
  Line { ..level_line("NO WAY", 100, 700, 400), fill: "#e0182d", edge: "#ffffff" },
])

// These two change a design's first line.
pub fn with_text(take design: Design, text: Str) -> Design {
  design.lines[0].text = text
  design
}

pub fn with_path(take design: Design, path: Route) -> Design {
  design.lines[0].path = path
  design
}

pub fn open_design(design: Design) -> BrowserTab {
  tab = open_blank_tab()
  tab.store(:local, "design", json.encode(design))
  tab.visit("/")
  wait_for_font(tab)
  tab
}

pub fn wait_for_font(tab: BrowserTab) {
  expect becomes_true(10s, () => verdict(tab) != "Measuring the letters…")
}

pub fn verdict(tab: BrowserTab) -> Text { tab.texts(css(".verdict")).join("") }

pub fn notices(tab: BrowserTab) -> List<Text> { tab.texts(css(".fallbacks p")) }

pub fn saved(tab: BrowserTab) -> Design {
  json.try_decode<Design>(tab.stored(:local, "design") else "") else panic("no design is saved")
}

pub fn download(tab: BrowserTab, item: Str) -> List<u8> {
  before = tab.downloads().size
  tab.click("Export")
  tab.click(role(:menuitem, item))
  expect becomes_true(10s, () => tab.downloads().size > before)
  tab.downloads()[before].body
}

// Presses at one point of the thumbnail and moves to another, without letting go.
pub fn hold(tab: BrowserTab, from: (F64, F64), to: (F64, F64)) {
  tab.point_at(css("#stage"), from.0, from.1)
  tab.pointer_down()
  tab.point_at(css("#stage"), to.0, to.1)
}

pub fn drag(tab: BrowserTab, from: (F64, F64), to: (F64, F64)) {
  hold(tab, from, to)
  tab.pointer_up()
}

pub fn saved_path(tab: BrowserTab, line: Size = 0) -> List<(Int, Int)> {
  saved(tab).lines[line].path.map(pixel => (Int(pixel.x), Int(pixel.y)))
}
