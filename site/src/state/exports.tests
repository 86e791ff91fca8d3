import csv
import test_tabs { BrowserTab, TestColor, becomes_true, css }
import unicode
import ../helpers {
  across, choose_font, choose_picture, download, exported, level, open_design, two_lines, verdict,
  plum, wait_for_font, white, with_path, with_text, yellow,
}
import ../png { Picture, gray_png, read_png }
import ../rules/area { Area, Pixel }
import ../rules/design { Design, Face, Line, sample }
import ../rules/samples { design_of, level_line }
import ../rules/truetype { Drawing, bar, font_file }

with test_tabs

// How far inside each side of a box the middle of a pixel is.
fn depths(box: [(F64, F64)], x: Int, y: Int) -> List<F64> {
  List.filled_by(box.size, i => {
    ((x1, y1), (x2, y2)) = (box[i], box[(i + 1) % box.size])
    ((x2 - x1) * (F64(y) + 0.5 - y1) - (y2 - y1) * (F64(x) + 0.5 - x1)) / (x2 - x1).hypot(y2 - y1)
  })
}

fn inked_pixels(picture: Picture) -> List<(Int, Int)> {
  var inked = List<(Int, Int)>()
  for y in 0..picture.height {
    for x in 0..picture.width {
      if picture.pixel(x, y).a > 0 { inked.push((x, y)) }
    }
  }

  inked
}

// Expects every painted pixel to be in an exported box, or if it's the ink's faint edge, less than
// a pixel from one. For each box, it returns how far the ink stays from the side that it's farthest
// from.
fn slack_in_boxes(tab: BrowserTab, font: Str, characters: [Text]) -> List<F64> {
  document = exported(tab)
  expect document.font == font
  expect document.letters.map(letter => letter.character) == characters

  boxes = document.letters.map(letter => letter.box).filter(box => box.size == 4)
  var nearest = List.filled(boxes.size, [999.0; 4])
  picture = read_png(download(tab, "Letters alone as PNG"))
  for (x, y) in inked_pixels(picture) {
    owner = boxes.find_where(box => depths(box, x, y).all(depth => depth >= 0.0)) else {
      is_near = boxes.any(box => depths(box, x, y).all(depth => depth > -1.0))
      if is_near and picture.pixel(x, y).a < 16 { continue }
      panic("the ink at ({x}, {y}) is outside every box")
    }

    for side, depth in depths(boxes[owner], x, y) {
      nearest[owner][side] = min(nearest[owner][side], depth)
    }
  }

  nearest.map(sides => sides.max() else 999.0)
}

test "every painted pixel is in one exported box, and each box has ink near all of its sides" {
  set_time_limit(120s)
  characters: List<Text> = [
    "Ǻ",
    "j",
    "f",
    "e\u{323}\u{302}",
    " ",
    "W",
    "👍🏽",
    "Ж",
    "Q\u{303}\u{301}",
    "ÿ",
    "!",
  ]
  face = each(Face.poster, Face.wide, Face.slab)
  outline = if face == :slab { 0 } else { 12 }
  shadow = each(0, 20)
  tab = open_design(Design { ..with_text(sample, characters.join("")), face, outline, shadow })
  var slack = slack_in_boxes(tab, face.font_name, characters)
  expect slack.size == 10

  // An emoji has no outline, and has a margin of its own.
  slack.remove(5)
  expect slack.all(pixels => pixels < 4.0)
}

// Three long rows, in which the letters lie at every angle.
const snake: List<Pixel> = [
  (60, 110), (600, 90), (1100, 120), (1100, 330), (640, 340), (190, 350), (190, 590), (640, 620),
  (1230, 620),
].map(((x, y)) => Pixel { x, y })

test "the same goes for all of ASCII, in each of our fonts" {
  set_time_limit(120s)
  face = each(Face.poster, Face.wide, Face.slab)
  first = each(33, 80)
  characters = List.filled_by(47, i => "{Char(u8(first + i))}")
  tab = open_design(Design { ..with_path(across(characters.join("")), snake), face, outline: 5 })
  slack = slack_in_boxes(tab, face.font_name, characters)
  expect slack.size == 47 and slack.all(pixels => pixels < 4.0)
}

test "the boxes hold the shadows of letters at every angle" {
  set_time_limit(120s)
  characters = List.filled_by(26, i => "{Char(u8(65 + i))}")
  tab = open_design(Design { ..with_path(across(characters.join("")), snake), shadow: 13 })
  slack = slack_in_boxes(tab, Face.poster.font_name, characters)
  expect slack.size == 26 and slack.all(pixels => pixels < 4.0)
}

test "thin marks and lone accents have boxes, and invisible characters paint nothing" {
  set_time_limit(120s)
  boxed: List<Text> = [
    "\u{301}",
    "_",
    "—",
    " \u{308}",
    "·",
    "ﬃ",
    "ǆ",
    "ა",
    "Z\u{335}\u{30a}\u{30a}\u{316}",
  ]
  blank: List<Text> = ["\u{a0}", "\u{200b}", "\u{ad}", "\u{2003}", "\u{202e}", "\u{feff}"]

  // At the end, the blanks would be left unpainted whatever the font made of them.
  characters = boxed[..1] + blank + boxed[1..]
  tab = open_design(Design { ..with_text(sample, characters.join("")), outline: 12 })
  slack = slack_in_boxes(tab, Face.poster.font_name, characters)
  expect slack.size == boxed.size and slack.all(pixels => pixels < 4.0)
}

fn use_font(tab: BrowserTab, drawings: [Drawing], stand_in: [(Int, Int)] = []) {
  choose_font(tab, "odd.ttf", font_file(drawings, stand_in))
  expect becomes_true(10s, () => tab.stored_file("font") is not none)
  wait_for_font(tab)
}

// A reaches far over its neighbors, B is a tall spike, and C takes none of the line. E and the
// grave accent are empty. The last three are hairlines, which a browser measures as empty, and yet
// outlines.
fn use_odd_font(tab: BrowserTab) {
  use_font(tab, [
    Drawing { character: 'A', advance: 500, points: bar(-400, -300, 900, 400) },
    Drawing { character: 'B', advance: 500, points: [(0, 0), (250, 1400), (30, 0)] },
    Drawing { character: 'C', advance: 0, points: bar(0, 0, 300, 700) },
    Drawing { character: 'E', advance: 500 },
    Drawing { character: '\u{300}', advance: 0 },
    Drawing { character: '\u{301}', advance: 0, points: [(-300, 1500), (-300, 1800)] },
    Drawing { character: ' ', advance: 500, points: [(200, 0), (200, 1200)] },
    Drawing { character: '-', advance: 500, points: [(0, 300), (400, 300)] },
  ])
}

test "the boxes hold the ink of the artist's own font, and of a letter that it lacks" {
  set_time_limit(120s)
  tab = open_design(Design { ..with_text(sample, "AB CCAZ"), outline: 12 })
  use_odd_font(tab)
  slack = slack_in_boxes(tab, "odd.ttf", ["A", "B", " ", "C", "C", "A", "Z"])
  expect slack.size == 6 and slack.all(pixels => pixels < 4.0)
}

test "a character that the artist's font leaves empty is reported, and nothing can be exported" {
  set_time_limit(120s)
  (character, code) = each(
    ("E", "U+0045"),
    ("-", "U+002D"),
    ("B\u{300}", "U+0042 U+0300"),
    ("B\u{301}", "U+0042 U+0301"),
  )
  tab = open_design(with_text(level, "A{character}B"))
  use_odd_font(tab)
  expect verdict(tab)
    .starts_with("Missing from the font. It has no shape for {character} ({code}). ")
  expect tab.is_disabled("Export")
  tab.type("Headline", "AB")
  expect tab.is_enabled("Export")
}

test "a font that has no É and an empty acute doesn't turn CAFÉ into CAFE" {
  set_time_limit(120s)
  tab = open_design(with_text(level, "CAFÉ"))
  use_font(tab, [
    Drawing { character: 'E', advance: 600, points: bar(50, 0, 550, 700) },
    Drawing { character: '\u{301}', advance: 0 },
  ])
  expect verdict(tab).starts_with("Missing from the font. It has no shape for É (U+00C9). ")
  expect tab.is_disabled("Export")
}

// The ways for a font to have a shape for something, and yet show nothing.
const flaws: List<List<(Int, Int)>> = [[], [(0, 900), (0, 1500)], [(0, 900), (400, 1500)]]

// A font that draws each of a character's parts as a bar in a place of its own.
fn bars_for(character: Str) -> List<Drawing> {
  parts = unicode.nfd(character).chars.map(c => c)
  List.filled_by(parts.size, i => Drawing {
    character: parts[i],
    advance: if unicode.mark_category(parts[i]) == :nonspacing_mark { 0 } else { 600 },
    points: bar(50, 300 * i, 550 - 100 * i, 300 * i + 200),
  })
}

fn is_set_in(tab: BrowserTab, drawings: [Drawing]) -> Bool {
  // A browser refuses a font that has no shapes at all.
  spare = Drawing { character: '#', advance: 500, points: bar(0, 0, 400, 400) }
  tab.store_file("font", font_file(drawings + [spare]))
  tab.reload()
  wait_for_font(tab)
  expect tab.attribute("Yours", "aria-pressed") == "true"
  expect verdict(tab).starts_with("Fits") or verdict(tab).starts_with("Missing from the font.")
  tab.is_enabled("Export")
}

test "in any script, a character is set if all of it shows, and reported if any part doesn't" {
  set_time_limit(180s)
  character = each("E", "É", "Ệ", "й", "ก\u{e48}", "ກ\u{eb8}", "क\u{93f}", "が")
  tab = open_design(Design { ..with_text(level, character), face: :own })
  sound = bars_for(character)
  expect is_set_in(tab, sound)
  for part in 0..sound.size {
    for flaw in flaws {
      var flawed = copy sound
      flawed[part].points = flaw
      expect not is_set_in(tab, flawed)
    }
  }
}

test "a letter is reported if the font draws it as the same letter with fewer accents" {
  set_time_limit(120s)
  tab = open_design(Design { ..with_text(level, "Ệ"), face: :own })
  others = [('E', 700), ('Ê', 800), ('Ẹ', 900)].map(((character, top)) => {
    Drawing { character, advance: 600, points: bar(50, 0, 550, top) }
  })

  // Its accents may lie within the plain letter's rectangle.
  notched = Drawing { character: 'Ệ', advance: 600, points: bar(50, 0, 550, 700) + [(300, 90)] }
  expect is_set_in(tab, others + [notched])
  for other in others {
    expect not is_set_in(tab, others + [Drawing { ..other, character: 'Ệ' }])
  }
}

test "a character that no font has is reported, and a real rectangle is set" {
  set_time_limit(120s)
  face = each(Face.poster, Face.wide, Face.slab)
  tab = open_design(Design { ..across("GO \u{378} NOW \u{379}"), face })
  expect verdict(tab).starts_with("Missing from the font. It has no shape for \u{378} (U+0378). ")
  expect tab.is_disabled("Export") and tab.texts(css(".reading")).all(it => it == "No headline")
  tab.type("Headline", "A□▯B")
  expect verdict(tab) == "Fits at 200 px. 4 characters placed, with no overlaps."
}

const letter_a = Drawing { character: 'A', advance: 600, points: [(0, 0), (300, 700), (600, 0)] }

// Which of these a computer has a font for doesn't matter. A browser may also have a font for each
// part of a character, and none for the two together.
const bases = ["A", "Ж", "★", "𝐀", "👍", "東", "ก", "\u{378}", "\u{e000}", "\u{7}", "\u{3164}", " "]

test "whatever the character, the font's stand-in is never exported" {
  set_time_limit(180s)
  mark = each("", "\u{301}", "\u{489}", "\u{1ab0}", "\u{3099}", "🏽")
  tab = open_design(Design { ..level, lines: [Line { ..level.lines[0], max_size: 100 }] })

  // No real character is anywhere near as tall as this stand-in.
  use_font(tab, [letter_a], stand_in: bar(50, 0, 450, 3000))
  for base in bases {
    tab.type("Headline", "A{base}{mark}A")
    if verdict(tab).starts_with("Missing from the font.") {
      expect tab.is_disabled("Export")
      continue
    }

    expect exported(tab).letters.all(letter => letter.box.all(corner => corner.1 > 200.0))
  }
}

test "whatever some font has is set, even a rectangle that's drawn just as the stand-in is" {
  set_time_limit(120s)
  rectangle = Drawing { character: '▯', advance: 500, points: bar(50, 0, 450, 700) }
  tab = open_design(across("A▯□Ж★👍🏽e\u{301}❤\u{fe0f}\u{3000}A"))
  use_font(tab, [letter_a, rectangle], stand_in: rectangle.points)
  expect verdict(tab).ends_with(" 10 characters placed, with no overlaps.")
  tab.type("Headline", "GO \u{378} NOW")
  expect verdict(tab).starts_with("Missing from the font. It has no shape for \u{378} (U+0378). ")
  expect tab.is_disabled("Export")
}

test "the thumbnail has the picture and the letters, and no badge" {
  set_time_limit(120s)
  tab = open_design(Design { ..with_text(level, "I"), areas: sample.areas[2..] })
  picture = read_png(download(tab, "Thumbnail as PNG"))
  expect (picture.width, picture.height) == (1280, 720)
  expect picture.pixel(600, 340) == yellow

  // The cook's jacket is white, and the corner is purple.
  expect picture.pixel(500, 700) == white
  expect picture.pixel(1184, 640).r > 80
}

fn use_picture(tab: BrowserTab, file: [u8]) {
  choose_picture(tab, "mine.png", file)
  expect becomes_true(10s, () => tab.is_visible("Now move the blocked areas over your subject."))
}

// Expects the thumbnail to have these levels of gray, except in and just round the letters' boxes.
fn expect_behind_letters(tab: BrowserTab, gray: fn(Int, Int) -> u8) {
  boxes = exported(tab).letters.map(letter => letter.box).filter(box => box.size == 4)
  picture = read_png(download(tab, "Thumbnail as PNG"))
  for y in 0..720 {
    for x in 0..1280 {
      own = gray(x, y)
      if picture.pixel(x, y) == TestColor { r: own, g: own, b: own, a: 255 } { continue }
      if not boxes.any(box => depths(box, x, y).all(depth => depth > -1.0)) {
        panic("({x}, {y}) should be {own}, and is {picture.pixel(x, y).r}")
      }
    }
  }
}

fn stripes(x: Int) -> u8 {
  if x % 2 == 0 { 0 } else { 255 }
}

test "a picture of the thumbnail's own size keeps its stripes, also after a reload" {
  set_time_limit(180s)
  tab = open_design(sample)
  use_picture(tab, gray_png(1280, 720, (x, _) => stripes(x)))
  expect_behind_letters(tab, (x, _) => stripes(x))
  tab.reload()
  wait_for_font(tab)
  expect becomes_true(10s, () => tab.is_visible("Remove your picture"))
  expect_behind_letters(tab, (x, _) => stripes(x))
}

// No pixel is like its neighbors, so any blur or shift shows.
fn grain(x: Int, y: Int) -> u8 { u8.wrap(x * 89 + y * 151 + x * y / 7) }

test "any picture that needs no scaling is cropped about its middle, at whole pixels" {
  set_time_limit(180s)
  (width, height) = each((1280, 720), (1280, 960), (1280, 721), (1283, 720), (1600, 720))
  tab = open_design(with_text(level, "I"))
  use_picture(tab, gray_png(width, height, (x, y) => grain(x, y)))
  expect_behind_letters(tab, (x, y) => grain(x + (width - 1280) / 2, y + (height - 720) / 2))
}

test "a picture that's scaled is cropped about its middle too, and an edge in it stays sharp" {
  set_time_limit(120s)

  // The dark corner ends at (320, 120) of the thumbnail.
  (width, height, right, bottom, blur) = each((1600, 1200, 400, 300, 1), (800, 360, 240, 60, 2))
  tab = open_design(with_text(level, "I"))
  use_picture(tab, gray_png(width, height, (x, y) => if x < right and y < bottom {
    0
  } else {
    255
  }))

  picture = read_png(download(tab, "Thumbnail as PNG"))
  expect picture.pixel(319 - blur, 119 - blur).r < 8
  expect picture.pixel(320 + blur, 60).r > 247 and picture.pixel(160, 120 + blur).r > 247
}

test "the thumbnail has no trace of a picture that has been replaced or removed" {
  set_time_limit(120s)
  tab = open_design(with_text(level, "I"))
  with_sample = download(tab, "Thumbnail as PNG")
  use_picture(tab, gray_png(1280, 720, (_, _) => 10))
  if each(true, false) {
    tab.click("Remove your picture")
    expect becomes_true(10s, () => not tab.is_visible("Remove your picture"))
    expect download(tab, "Thumbnail as PNG") == with_sample
  } else {
    tab.store_file("picture", gray_png(16, 9, (_, _) => 200))
    expect becomes_true(10s, () => tab.color_at(css(".preview-feed canvas"), 20.0, 4.0).r == 200)
    expect_behind_letters(tab, (_, _) => 200)
  }
}

fn exported_rows(tab: BrowserTab) -> List<List<Text>> {
  csv.rows(download(tab, "Positions and angles as CSV").utf8_lossy(), ',')[1..]
}

test "spaces at the ends of a headline move nothing, and are still exported" {
  set_time_limit(120s)
  short = design_of([level_line("NO WAY", 100, 700, 400)])
  plain = exported_rows(open_design(short))
  expect (plain[0][2], plain[5][2]) == ("148.19", "653.92")

  text = "   NO WAY{" ".repeat(80)}"
  tab = open_design(with_text(short, text))
  expect verdict(tab) == "Fits at 128 px. 89 characters placed, with no overlaps."
  rows = exported_rows(tab)
  for i, row in plain { expect rows[3 + i][1..] == row[1..] }
  expect rows.map(row => row[1]).join("") == text
  expect exported(tab).letters.map(letter => letter.character) == rows.map(row => row[1])
  tab.type("Headline", "   ")
  expect verdict(tab) == "Type a headline, and it will follow the path."
}

// Whether each letter is on the left of a box in the middle of the path.
fn sides_of(tab: BrowserTab) -> List<Bool> {
  exported(tab).letters.filter_map(letter => letter.box.first().map(corner => corner.0 < 640.0))
}

test "a no-break space keeps its words on one side of the subject, and keeps its width" {
  set_time_limit(120s)
  subject = Area { kind: :box, left: 560, top: 200, right: 720, bottom: 600 }
  tab = open_design(Design { ..across("10 KM"), areas: [subject] })
  expect verdict(tab).starts_with("Fits at 200 px.") and sides_of(tab) == [true, true, false, false]
  for (text, letters) in [("10\u{a0}KM", 4), ("QUOI\u{202f}?", 5)] {
    tab.type("Headline", text)
    sides = sides_of(tab)
    expect sides == List.filled(letters, sides[0])
  }

  joined = exported_rows(open_design(across("10\u{a0}KM")))
  expect joined.map(row => row[2..])
    == exported_rows(open_design(across("10 KM"))).map(row => row[2..])
}

test "the JSON and the CSV have every line" {
  set_time_limit(120s)
  tab = open_design(two_lines)
  document = exported(tab)
  expect document.headline == "NO\nNO WAY"
  expect document.font_size == 200 and document.outline_width == 12.0
  for i, (size, outline) in [(200, 12.0), (128, 7.68)] {
    (item, line) = (document.lines[i], two_lines.lines[i])
    expect (item.font_size, item.outline_width) == (size, outline)
    expect item.text == line.text and item.fill == line.fill and item.edge == line.edge
  }

  letters = document.letters.map(letter => (letter.line, letter.font_size, letter.x))
  expect letters.size == 8 and letters[0] == (1, 200, 303.29) and letters[2] == (2, 128, 148.19)
  expect exported_rows(tab).last()?.join(",") == "8,Y,653.92,400.00,0.00,128,2"
}

test "a blank line is in the JSON, and has no letters" {
  set_time_limit(120s)
  tab = open_design(design_of([
    level_line("NO WAY", 100, 700, 400), level_line("   ", 100, 140, 200),
  ]))
  document = exported(tab)
  expect document.letters.size == 6 and document.lines[1].text == "   "
}

test "both pictures have every line, in its own colors" {
  set_time_limit(120s)
  picture =
    read_png(download(open_design(two_lines), each("Thumbnail as PNG", "Letters alone as PNG")))

  // These are in the left stem of each N, and in the outline under it.
  expect picture.pixel(258, 150) == yellow
  expect picture.pixel(258, 205) == plum
  expect picture.pixel(120, 370) == TestColor { r: 0xe0, g: 0x18, b: 0x2d, a: 255 }
  expect picture.pixel(120, 404) == white
}
