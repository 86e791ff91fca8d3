// What the page tests share.
import json { Json }
import test_tabs { BrowserTab, TestColor, becomes_true, css, open_blank_tab, role }
import ./rules/design { Design, Line, Route }
import ./rules/samples { design_of, level_line }

// In the Poster font, an H takes 0.753 em of the line and is 0.729 em high. So ten of them fill
// this path of 1,000 pixels at size 132.
pub const level = Design {
  lines: [level_line("HHHHHHHHHH", 100, 1100, 400)],
  areas: [],
  outline: 0,
}

// A path across the whole frame, with every setting at its default.
pub fn across(text: Str) -> Design { design_of([level_line(text, 40, 1240, 400)]) }

pub const two_lines = design_of([
  level_line("NO", 100, 700, 200),
  Line { ..level_line("NO WAY", 100, 700, 400), fill: "#e0182d", edge: "#ffffff" },
])

// A line's default colors are yellow, with an edge of plum.
pub const yellow = TestColor { r: 0xff, g: 0xe8, b: 0x3d, a: 255 }
pub const plum = TestColor { r: 0x1d, g: 0x0b, b: 0x2b, a: 255 }
pub const white = TestColor { r: 255, g: 255, b: 255, a: 255 }

pub const wide_font: [u8] = embed "../fonts/dejavu-sans-bold.woff"

// It's green, with red bands at the top and bottom that a crop to 16:9 removes.
pub const square: [u8] = embed "fixtures/square.png"

// These two change a design's first line.
pub fn with_text(take design: Design, text: Str) -> Design {
  design.lines[0].text = text
  design
}

pub fn with_path(take design: Design, path: Route) -> Design {
  design.lines[0].path = path
  design
}

pub fn open_design(design: Design) -> BrowserTab {
  tab = open_blank_tab()
  tab.store(:local, "design", json.encode(design))
  tab.visit("/")
  wait_for_font(tab)
  tab
}

pub fn wait_for_font(tab: BrowserTab) {
  expect becomes_true(10s, () => verdict(tab) != "Measuring the letters…")
}

pub fn verdict(tab: BrowserTab) -> Text { tab.texts(css(".verdict")).join("") }

pub fn notices(tab: BrowserTab) -> List<Text> { tab.texts(css(".fallbacks p")) }

pub fn saved(tab: BrowserTab) -> Design {
  json.try_decode<Design>(tab.stored(:local, "design") else "") else panic("no design is saved")
}

pub fn choose_picture(tab: BrowserTab, name: Str, contents: [u8]) {
  choose_file(tab, ".inputs", name, contents)
}

pub fn choose_font(tab: BrowserTab, name: Str, contents: [u8]) {
  choose_file(tab, "aside", name, contents)
}

fn choose_file(tab: BrowserTab, panel: Str, name: Str, contents: [u8]) {
  tab.add_file(name, "application/octet-stream", contents)
  tab.type(css("{panel} input[type=file]"), name)
}

// Going `by_keys` leaves the pointer alone, which may be in the middle of a drag.
pub fn download(tab: BrowserTab, item: Str, by_keys: Bool = false) -> List<u8> {
  before = tab.downloads().size
  for target in [role(:button, "Export"), role(:menuitem, item)] {
    if by_keys { tab.press_in(target, "enter") } else { tab.click(target) }
  }

  expect becomes_true(10s, () => tab.downloads().size > before)
  tab.downloads()[before].body
}

// The JSON export. It's declared apart from report.stet, so that a field that's renamed there fails
// here.
pub data Exported {
  headline: Text,
  font: Text,
  font_size: Int,
  outline_width: F64,
  lines: List<ExportedLine>,
  letters: List<ExportedLetter>,
}

pub Exported is Json

pub data ExportedLine {
  text: Text,
  font_size: Int,
  outline_width: F64,
  shadow_offset: F64,
  fill: Text,
  edge: Text,
}

pub data ExportedLetter {
  character: Text,
  line: Int,
  font_size: Int,
  x: F64,
  y: F64,
  angle: F64,
  box: List<(F64, F64)>,
}

pub fn exported(tab: BrowserTab, by_keys: Bool = false) -> Exported {
  json.decode<Exported>(download(tab, "Positions and angles as JSON", by_keys: by_keys))
}

// A blank character has no box.
pub fn Exported.boxes(self) -> List<List<(F64, F64)>> {
  @letters.map(letter => letter.box).filter(box => box.size == 4)
}

// How far inside each side of a box the middle of a pixel is.
pub fn depths(box: [(F64, F64)], x: Int, y: Int) -> List<F64> {
  List.filled_by(box.size, i => {
    ((x1, y1), (x2, y2)) = (box[i], box[(i + 1) % box.size])
    ((x2 - x1) * (F64(y) + 0.5 - y1) - (y2 - y1) * (F64(x) + 0.5 - x1)) / (x2 - x1).hypot(y2 - y1)
  })
}

// The color at one point of the thumbnail, on the stage and in each preview.
pub fn colors_at(tab: BrowserTab, x: F64, y: F64) -> List<TestColor> {
  [".stage", ".preview-feed", ".preview-sidebar", ".preview-tiny"].map(place => {
    canvas = css("{place} canvas")
    scale = tab.bounding_box(canvas).width / 1280.0
    tab.color_at(canvas, x * scale, y * scale)
  })
}

// Presses at one point of the thumbnail and moves to another, without letting go.
pub fn hold(tab: BrowserTab, from: (F64, F64), to: (F64, F64)) {
  tab.point_at(css("#stage"), from.0, from.1)
  tab.pointer_down()
  tab.point_at(css("#stage"), to.0, to.1)
}

pub fn drag(tab: BrowserTab, from: (F64, F64), to: (F64, F64)) {
  hold(tab, from, to)
  tab.pointer_up()
}

pub fn saved_path(tab: BrowserTab, line: Size = 0) -> List<(Int, Int)> {
  saved(tab).lines[line].path.map(pixel => (Int(pixel.x), Int(pixel.y)))
}
