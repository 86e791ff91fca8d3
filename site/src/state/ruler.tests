// The browser's measurements, against what it really paints: a letter's box has to hold its ink,
// and a character that doesn't show has to be noticed.
import test_tabs { BrowserTab, becomes_true, css }
import unicode
import ../helpers {
  across, choose_font, depths, download, exported, level, open_design, verdict, wait_for_font,
  with_path, with_text,
}
import ../png { Picture, read_png }
import ../rules/area { Pixel }
import ../rules/design { Design, Face, Line, sample }

with test_tabs

fn inked_pixels(picture: Picture) -> List<(Int, Int)> {
  var inked = List<(Int, Int)>()
  for y in 0..picture.height {
    for x in 0..picture.width {
      if picture.pixel(x, y).a > 0 { inked.push((x, y)) }
    }
  }

  inked
}

// Expects every painted pixel to be in an exported box, or if it's the ink's faint edge, less than
// a pixel from one. For each box, it returns how far the ink stays from the side that it's farthest
// from.
fn slack_in_boxes(tab: BrowserTab, font: Str, characters: [Text]) -> List<F64> {
  document = exported(tab)
  expect document.font == font
  expect document.letters.map(letter => letter.character) == characters

  boxes = document.boxes()
  var nearest = List.filled(boxes.size, [999.0; 4])
  picture = read_png(download(tab, "Letters alone as PNG"))
  for (x, y) in inked_pixels(picture) {
    owner = boxes.find_where(box => depths(box, x, y).all(depth => depth >= 0.0)) else {
      is_near = boxes.any(box => depths(box, x, y).all(depth => depth > -1.0))
      if is_near and picture.pixel(x, y).a < 16 { continue }
      panic("the ink at ({x}, {y}) is outside every box")
    }

    for side, depth in depths(boxes[owner], x, y) {
      nearest[owner][side] = min(nearest[owner][side], depth)
    }
  }

  nearest.map(sides => sides.max() else 999.0)
}

test "every painted pixel is in one exported box, and each box has ink near all of its sides" {
  set_time_limit(120s)
  characters: List<Text> = [
    "Ǻ",
    "j",
    "f",
    "e\u{323}\u{302}",
    " ",
    "W",
    "👍🏽",
    "Ж",
    "Q\u{303}\u{301}",
    "ÿ",
    "!",
  ]
  face = each(Face.poster, Face.wide, Face.slab)
  outline = if face == :slab { 0 } else { 12 }
  shadow = each(0, 20)
  tab = open_design(Design { ..with_text(sample, characters.join("")), face, outline, shadow })
  var slack = slack_in_boxes(tab, face.font_name, characters)
  expect slack.size == 10

  // An emoji has no outline, and has a margin of its own.
  slack.remove(5)
  expect slack.all(pixels => pixels < 4.0)
}

// Three long rows, in which the letters lie at every angle.
const snake: List<Pixel> = [
  (60, 110), (600, 90), (1100, 120), (1100, 330), (640, 340), (190, 350), (190, 590), (640, 620),
  (1230, 620),
].map(((x, y)) => Pixel { x, y })

test "the same goes for all of ASCII, in each of our fonts" {
  set_time_limit(120s)
  face = each(Face.poster, Face.wide, Face.slab)
  first = each(33, 80)
  characters = List.filled_by(47, i => "{Char(u8(first + i))}")
  tab = open_design(Design { ..with_path(across(characters.join("")), snake), face, outline: 5 })
  slack = slack_in_boxes(tab, face.font_name, characters)
  expect slack.size == 47 and slack.all(pixels => pixels < 4.0)
}

test "the boxes hold the shadows of letters at every angle" {
  set_time_limit(120s)
  characters = List.filled_by(26, i => "{Char(u8(65 + i))}")
  tab = open_design(Design { ..with_path(across(characters.join("")), snake), shadow: 13 })
  slack = slack_in_boxes(tab, Face.poster.font_name, characters)
  expect slack.size == 26 and slack.all(pixels => pixels < 4.0)
}

test "thin marks and lone accents have boxes, and invisible characters paint nothing" {
  set_time_limit(120s)
  boxed: List<Text> = [
    "\u{301}",
    "_",
    "—",
    " \u{308}",
    "·",
    "ﬃ",
    "ǆ",
    "ა",
    "Z\u{335}\u{30a}\u{30a}\u{316}",
  ]
  blank: List<Text> = ["\u{a0}", "\u{200b}", "\u{ad}", "\u{2003}", "\u{202e}", "\u{feff}"]

  // At the end, the blanks would be left unpainted whatever the font made of them.
  characters = boxed[..1] + blank + boxed[1..]
  tab = open_design(Design { ..with_text(sample, characters.join("")), outline: 12 })
  slack = slack_in_boxes(tab, Face.poster.font_name, characters)
  expect slack.size == boxed.size and slack.all(pixels => pixels < 4.0)
}

fn use_font(tab: BrowserTab, drawings: [Drawing], stand_in: [(Int, Int)] = []) {
  choose_font(tab, "odd.ttf", font_file(drawings, stand_in))
  expect becomes_true(10s, () => tab.stored_file("font") is not none)
  wait_for_font(tab)
}

// A reaches far over its neighbors, B is a tall spike, and C takes none of the line. E and the
// grave accent are empty. The last three are hairlines, which a browser measures as empty, and yet
// outlines.
fn use_odd_font(tab: BrowserTab) {
  use_font(tab, [
    Drawing { character: 'A', advance: 500, points: bar(-400, -300, 900, 400) },
    Drawing { character: 'B', advance: 500, points: [(0, 0), (250, 1400), (30, 0)] },
    Drawing { character: 'C', advance: 0, points: bar(0, 0, 300, 700) },
    Drawing { character: 'E', advance: 500 },
    Drawing { character: '\u{300}', advance: 0 },
    Drawing { character: '\u{301}', advance: 0, points: [(-300, 1500), (-300, 1800)] },
    Drawing { character: ' ', advance: 500, points: [(200, 0), (200, 1200)] },
    Drawing { character: '-', advance: 500, points: [(0, 300), (400, 300)] },
  ])
}

test "the boxes hold the ink of the artist's own font, and of a letter that it lacks" {
  set_time_limit(120s)
  tab = open_design(Design { ..with_text(sample, "AB CCAZ"), outline: 12 })
  use_odd_font(tab)
  slack = slack_in_boxes(tab, "odd.ttf", ["A", "B", " ", "C", "C", "A", "Z"])
  expect slack.size == 6 and slack.all(pixels => pixels < 4.0)
}

test "a character that the artist's font leaves empty is reported, and nothing can be exported" {
  set_time_limit(120s)
  (character, code) = each(
    ("E", "U+0045"),
    ("-", "U+002D"),
    ("B\u{300}", "U+0042 U+0300"),
    ("B\u{301}", "U+0042 U+0301"),
  )
  tab = open_design(with_text(level, "A{character}B"))
  use_odd_font(tab)
  expect verdict(tab)
    .starts_with("Missing from the font. It has no shape for {character} ({code}). ")
  expect tab.is_disabled("Export")
  tab.type("Headline", "AB")
  expect tab.is_enabled("Export")
}

test "a font that has no É and an empty acute doesn't turn CAFÉ into CAFE" {
  set_time_limit(120s)
  tab = open_design(with_text(level, "CAFÉ"))
  use_font(tab, [
    Drawing { character: 'E', advance: 600, points: bar(50, 0, 550, 700) },
    Drawing { character: '\u{301}', advance: 0 },
  ])
  expect verdict(tab).starts_with("Missing from the font. It has no shape for É (U+00C9). ")
  expect tab.is_disabled("Export")
}

// The ways for a font to have a shape for something, and yet show nothing.
const flaws: List<List<(Int, Int)>> = [[], [(0, 900), (0, 1500)], [(0, 900), (400, 1500)]]

// A font that draws each of a character's parts as a bar in a place of its own.
fn bars_for(character: Str) -> List<Drawing> {
  parts = unicode.nfd(character).chars.map(c => c)
  List.filled_by(parts.size, i => Drawing {
    character: parts[i],
    advance: if unicode.mark_category(parts[i]) == :nonspacing_mark { 0 } else { 600 },
    points: bar(50, 300 * i, 550 - 100 * i, 300 * i + 200),
  })
}

fn is_set_in(tab: BrowserTab, drawings: [Drawing]) -> Bool {
  // A browser refuses a font that has no shapes at all.
  spare = Drawing { character: '#', advance: 500, points: bar(0, 0, 400, 400) }
  tab.store_file("font", font_file(drawings + [spare]))
  tab.reload()
  wait_for_font(tab)
  expect tab.attribute("Yours", "aria-pressed") == "true"
  expect verdict(tab).starts_with("Fits") or verdict(tab).starts_with("Missing from the font.")
  tab.is_enabled("Export")
}

test "in any script, a character is set if all of it shows, and reported if any part doesn't" {
  set_time_limit(180s)
  character = each("E", "É", "Ệ", "й", "ก\u{e48}", "ກ\u{eb8}", "क\u{93f}", "が")
  tab = open_design(Design { ..with_text(level, character), face: :own })
  sound = bars_for(character)
  expect is_set_in(tab, sound)
  for part in 0..sound.size {
    for flaw in flaws {
      var flawed = copy sound
      flawed[part].points = flaw
      expect not is_set_in(tab, flawed)
    }
  }
}

test "a letter is reported if the font draws it as the same letter with fewer accents" {
  set_time_limit(120s)
  tab = open_design(Design { ..with_text(level, "Ệ"), face: :own })
  others = [('E', 700), ('Ê', 800), ('Ẹ', 900)].map(((character, top)) => {
    Drawing { character, advance: 600, points: bar(50, 0, 550, top) }
  })

  // Its accents may lie within the plain letter's rectangle.
  notched = Drawing { character: 'Ệ', advance: 600, points: bar(50, 0, 550, 700) + [(300, 90)] }
  expect is_set_in(tab, others + [notched])
  for other in others {
    expect not is_set_in(tab, others + [Drawing { ..other, character: 'Ệ' }])
  }
}

test "a character that no font has is reported, and a real rectangle is set" {
  set_time_limit(120s)
  face = each(Face.poster, Face.wide, Face.slab)
  tab = open_design(Design { ..across("GO \u{378} NOW \u{379}"), face })
  expect verdict(tab).starts_with("Missing from the font. It has no shape for \u{378} (U+0378). ")
  expect tab.is_disabled("Export") and tab.texts(css(".reading")).all(it => it == "No headline")
  tab.type("Headline", "A□▯B")
  expect verdict(tab) == "Fits at 200 px. 4 characters placed, with no overlaps."
}

const letter_a = Drawing { character: 'A', advance: 600, points: [(0, 0), (300, 700), (600, 0)] }

// Which of these a computer has a font for doesn't matter. A browser may also have a font for each
// part of a character, and none for the two together.
const bases = ["A", "Ж", "★", "𝐀", "👍", "東", "ก", "\u{378}", "\u{e000}", "\u{7}", "\u{3164}", " "]

test "whatever the character, the font's stand-in is never exported" {
  set_time_limit(180s)
  mark = each("", "\u{301}", "\u{489}", "\u{1ab0}", "\u{3099}", "🏽")
  tab = open_design(Design { ..level, lines: [Line { ..level.lines[0], max_size: 100 }] })

  // No real character is anywhere near as tall as this stand-in.
  use_font(tab, [letter_a], stand_in: bar(50, 0, 450, 3000))
  for base in bases {
    tab.type("Headline", "A{base}{mark}A")
    if verdict(tab).starts_with("Missing from the font.") {
      expect tab.is_disabled("Export")
      continue
    }

    expect exported(tab).letters.all(letter => letter.box.all(corner => corner.1 > 200.0))
  }
}

test "whatever some font has is set, even a rectangle that's drawn just as the stand-in is" {
  set_time_limit(120s)
  rectangle = Drawing { character: '▯', advance: 500, points: bar(50, 0, 450, 700) }
  tab = open_design(across("A▯□Ж★👍🏽e\u{301}❤\u{fe0f}\u{3000}A"))
  use_font(tab, [letter_a, rectangle], stand_in: rectangle.points)
  expect verdict(tab).ends_with(" 10 characters placed, with no overlaps.")
  tab.type("Headline", "GO \u{378} NOW")
  expect verdict(tab).starts_with("Missing from the font. It has no shape for \u{378} (U+0378). ")
  expect tab.is_disabled("Export")
}
