import test_tabs { BrowserTab, TestColor }
import ../helpers {
  ExportedLetter, colors_at, download, exported, open_design, verdict, wait_for_font, with_path,
  with_text, plum, white, yellow,
}
import ../png { Picture, read_png }
import ../rules/area { Pixel }
import ../rules/design { Design, Line, sample }
import ../rules/samples { level_line }

with test_tabs

const blue = TestColor { b: 255, a: 255 }
const clear = TestColor {}

const lone_i = Design { lines: [level_line("I", 440, 840, 400)], areas: [], outline: 0, shadow: 10 }

// The letters-only PNG, and where the JSON says that its letters are.
data Print { picture: Picture, letters: List<ExportedLetter> }

fn print_of(tab: BrowserTab) -> Print {
  Print { picture: read_png(download(tab, "Letters alone as PNG")), letters: exported(tab).letters }
}

// The pixel that's so far to the right of a letter, and so far below it.
fn Print.spot(self, right: Int, down: Int, letter: Size = 0) -> (Int, Int) {
  (x, y) = (@letters[letter].x.round().to_int(), @letters[letter].y.round().to_int())
  ((x else panic("it's in the frame")) + right, (y else panic("it's in the frame")) + down)
}

fn Print.at(self, right: Int, down: Int, letter: Size = 0) -> TestColor {
  (x, y) = @spot(right, down, letter: letter)
  @picture.pixel(x, y)
}

fn offsets(tab: BrowserTab) -> List<F64> { exported(tab).lines.map(line => line.shadow_offset) }

test "a shadow lies behind its letter, to the right and down" {
  set_time_limit(120s)
  tab = open_design(lone_i)
  expect verdict(tab).starts_with("Fits at 200 px.") and offsets(tab) == [20.0]
  print = print_of(tab)
  expect print.at(0, -70) == yellow and print.at(10, -70) == yellow
  expect print.at(28, -70) == plum and print.at(20, 10) == plum
  expect print.at(28, -136) == clear and print.at(-8, 10) == clear and print.at(42, -70) == clear
}

test "a shadow includes the outline" {
  set_time_limit(120s)
  tab = open_design(Design { ..lone_i, outline: 6, shadow: 20 })
  expect offsets(tab) == [40.0]
  print = print_of(tab)
  expect print.at(64, -30) == plum and print.at(40, 47) == plum
  expect print.at(74, -30) == clear and print.at(40, 57) == clear
}

test "a shadow doesn't turn with its letter" {
  set_time_limit(120s)
  down = [Pixel { x: 640, y: 160 }, Pixel { x: 640, y: 560 }]
  print = print_of(open_design(with_path(lone_i, down)))
  expect print.letters[0].angle == 90.0
  expect print.at(156, 20) == plum and print.at(80, 28) == plum
  expect print.at(-10, 20) == clear and print.at(80, -28) == clear
}

test "each line's shadow goes by its own size and edge color" {
  set_time_limit(120s)
  red = Line { ..level_line("I", 440, 840, 550), fill: "#e0182d", edge: "#ffffff", max_size: 100 }
  lines = [level_line("I", 440, 840, 250), red, level_line("", 440, 840, 650)]
  tab = open_design(Design { ..lone_i, lines })
  expect offsets(tab) == [20.0, 10.0, 0.0]
  print = print_of(tab)
  expect print.at(28, -70) == plum
  expect print.at(14, -30, letter: 1) == white and print.at(23, -30, letter: 1) == clear
}

test "an emoji's shadow is solid, and has none of its colors" {
  set_time_limit(120s)
  emoji = with_text(lone_i, "😱")

  // An emoji has no outline, but asking for one paints it twice, which hides where it's
  // translucent.
  bare = print_of(open_design(Design { ..emoji, shadow: 0 }))
  print = print_of(open_design(Design { ..emoji, outline: each(0, 6) }))
  var shaded = 0
  for down in -220..100 {
    for right in -160..180 {
      if bare.at(right, down) == clear and bare.at(right - 20, down - 20).a == 255 {
        expect print.at(right, down) == plum
        shaded += 1
      } else if bare.at(right, down).a == 255 {
        expect print.at(right, down) == bare.at(right, down)
      }
    }
  }

  expect shaded > 4000
}

test "the stage, the previews and the thumbnail show the same shadow, and the badge has none" {
  set_time_limit(120s)
  line = Line { ..lone_i.lines[0], edge: "#0000ff", max_size: 300 }
  tab = open_design(Design { ..lone_i, lines: [line], areas: sample.areas[2..], shadow: 20 })
  (print, thumbnail) = (print_of(tab), read_png(download(tab, "Thumbnail as PNG")))

  // The shadow runs from 35 to 85 pixels right of the letter, and from 159 above it to 60 below.
  inside =
    [(55, -140), (55, 42), (50, -50), (70, -50)].map(((right, down)) => print.spot(right, down))
  outside =
    [(55, -178), (55, 78), (17, 40), (103, -50)].map(((right, down)) => print.spot(right, down))
  for (x, y) in inside + outside + [(1275, 715)] {
    is_shaded = inside.has((x, y))
    expect (print.picture.pixel(x, y) == blue) == is_shaded
    expect (thumbnail.pixel(x, y) == blue) == is_shaded
    for color in colors_at(tab, F64(x), F64(y)) {
      expect ((color.r, color.g, color.b) == (0, 0, 0xff)) == is_shaded
    }
  }
}

test "the exported offset follows the slider, Undo, Redo and a reload" {
  set_time_limit(120s)
  tab = open_design(lone_i)
  tab.type("Shadow", "15")
  expect offsets(tab) == [30.0]
  tab.click("Undo")
  expect offsets(tab) == [20.0]
  tab.click("Redo")
  expect offsets(tab) == [30.0]
  tab.reload()
  wait_for_font(tab)
  expect offsets(tab) == [30.0]
}
