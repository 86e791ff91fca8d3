import ./area { Area, Kind, Pixel }
import ./design { Shadow }
import ./point { Point }
import ./samples {
  area_between, block_headline, block_metrics, blocked_box, brief_along, level_brief,
}

fn fitted(brief: Brief) -> Layout {
  :fitted(layout) = fit(brief) else panic("the headline should fit")
  layout
}

test "the size is the largest that the path has room for" {
  // Eleven letters take 6.6 ems, and 1000 / 6.6 is 151.5.
  expect fitted(level_brief("ABCDEFGHIKL")).size == 151
}

test "a short headline stops at the size limit, in the middle of the path" {
  layout = fitted(Brief { ..level_brief("ABC"), max_size: 100 })
  expect layout.size == 100
  expect layout.letters[1].position.x.is_near(600.0, 8.0)
}

test "a blocked area above the path keeps the letters short" {
  // There are 80 pixels of room, and a box is 0.7 em and one pixel high.
  expect fitted(Brief { ..level_brief("AB"), blocked: [blocked_box(0, 0, 1280, 320)] }).size == 112
}

test "the smallest size is tried before giving up" {
  expect fitted(level_brief("A".repeat(59))).size == min_size
  expect fit(level_brief("A".repeat(60))) is :unset(:no_room(_))
}

test "text that won't fit is reported, with the words that are left over" {
  :unset(:no_room(report)) = fit(brief_along([(100.0, 400.0), (250.0, 400.0)], "ONE TO THREE 4"))
    else panic("the path is too short")
  expect report.placed == "ONE TO " and report.left_over == "THREE 4"
}

test "a path with no length, or with no room, has all of the text left over" {
  covered = Brief { ..level_brief("HI YOU"), blocked: [blocked_box(0, 0, 1280, 720)] }
  for brief in [covered, brief_along([(5.0, 5.0), (5.0, 5.0)], "HI YOU")] {
    expect fit(brief) is :unset(:no_room(report)) and report.left_over == "HI YOU"
  }
}

test "a first word that's set too early doesn't shut out the rest" {
  // The path loops, and AB at its very start would be in the way of the second word.
  loop_path = [(120.0, 160.0), (100.0, 200.0), (100.0, 160.0), (160.0, 220.0)]
  expect fitted(brief_along(loop_path, "AB CDEFGHIK")).size == min_size
}

type Bearing = Int where 0 <= it < 360
type Length = Int where 20 <= it <= 400
type Count = Int where 1 <= it <= 30

test "on an open, straight path at any angle, the size is what its length allows" (
  bearing: Bearing,
  length: Length,
  count: Count,
  may_jump: Bool,
) {
  set_time_limit(120s)
  half = Point.toward(F64(bearing)) * (F64(length) + 0.1) / 2.0
  path = [(640.0 - half.x, 360.0 - half.y), (640.0 + half.x, 360.0 + half.y)]
  brief = Brief { ..brief_along(path, "A".repeat(count)), may_jump, max_size: 150 }

  // Each letter takes 0.6 em.
  largest = min((length * 10 + 1) / (count * 6), 150)
  if largest < min_size {
    expect fit(brief) is :unset(:no_room(_))
  } else {
    expect fitted(brief).size == largest
  }
}

test "the deepest shadow fits on a straight path at any angle" (bearing: Bearing) {
  set_time_limit(120s)
  half = Point.toward(F64(bearing)) * 250.0
  path = [(640.0 - half.x, 360.0 - half.y), (640.0 + half.x, 360.0 + half.y)]
  expect fitted(Brief { ..brief_along(path, "AW jB"), shadow: 0.2, max_size: 100 }).size == 100
}

test "nothing to set, and too much to set" {
  expect fit(level_brief("")) is :blank and fit(level_brief("  ")) is :blank
  expect fit(level_brief("e\u{301}".repeat(151))) is :unset(:too_long(151))
  expect fit(level_brief("e\u{301}".repeat(150))) is :unset(:no_room(_))
}

test "a letter that the font leaves empty is reported, and isn't taken for a space" {
  expect fit(level_brief("SØS")) is :unset(:undrawn("Ø"))
    and fit(level_brief("Ø")) is :unset(:undrawn("Ø"))
}

test "the first right-to-left letter is named, before any other problem" {
  expect fit(level_brief("Ø ש\u{5b8}ל{"A".repeat(150)}")) is :unset(:right_to_left('ש'))
  expect fit(level_brief("A \u{1e900}")) is :unset(:right_to_left('\u{1e900}'))
  expect fit(level_brief("١٢؟ ℵ")) is :fitted(_)
}

test "only a bend opens the spacing" {
  expect opened_by(fitted(level_brief("AB Wj"))).all(pixels => pixels == 0.0)
  bowl = fitted(brief_along([(400.0, 300.0), (600.0, 500.0), (800.0, 300.0)], "ABCD"))
  expect opened_by(bowl)[1..].all(pixels => pixels > 10.0)
}

// The rest of this file judges layouts from their positions and angles, without using their boxes.

// Whether a point is on a letter's ink or outline.
fn is_inked(layout: Layout, letter: Letter, point: Point) -> Bool {
  ink = block_metrics(letter.text).ink else return false
  local = (point - letter.position).turned(Point.toward(-letter.angle)) / F64(layout.size)
  edge = layout.brief.outline
  ink.left - edge <= local.x <= ink.right + edge and ink.top - edge <= local.y <= ink.bottom + edge
}

// A grid of points over a letter's ink and outline.
fn inked_points(layout: Layout, letter: Letter) -> List<Point> {
  ink = block_metrics(letter.text).ink else return []
  edge = layout.brief.outline
  List.filled_by(25, i => {
    x = ink.left - edge + (ink.right - ink.left + 2.0 * edge) * F64(i % 5) / 4.0
    y = ink.top - edge + (ink.bottom - ink.top + 2.0 * edge) * F64(i / 5) / 4.0
    letter.position + (Point { x, y } * F64(layout.size)).turned(Point.toward(letter.angle))
  })
}

fn is_in_area(area: Area, point: Point) -> Bool {
  x = (point.x - area.center().x) / F64(area.width()) * 2.0
  y = (point.y - area.center().y) / F64(area.height()) * 2.0
  if area.kind == :oval { x * x + y * y <= 1.0 } else { x.abs() <= 1.0 and y.abs() <= 1.0 }
}

table Key | text: Str {
  a       | "A"
  w       | "W"
  j       | "j"
  accent  | "e\u{301}"
  space   | " "
}

// A coarse grid, so that generated paths cross the frame and meet the areas.
type Cell = Int where 0 <= it <= 8
type Percent = Int where 0 <= it <= 12

fn pixel_of(cell: (Cell, Cell)) -> Pixel { Pixel { x: 40 + cell.0 * 150, y: 40 + cell.1 * 80 } }

test "no ink or shadow lands on another letter's, on a blocked area or off the frame" (
  keys: [Key; 9],
  path: [(Cell, Cell); 4],
  boxes: [(Kind, (Cell, Cell), (Cell, Cell)); 2],
  outline: Percent,
  shadow: Shadow,
  may_jump: Bool,
) {
  set_time_limit(120s)
  text = keys.map(key => key.text).join("")
  areas = boxes.map(((kind, a, b)) => area_between(kind, pixel_of(a), pixel_of(b)))
  brief = Brief {
    ..brief_along(path.map(cell => (F64(pixel_of(cell).x), F64(pixel_of(cell).y))), text),
    blocked: areas.map(area => area.shape()),
    outline: F64(outline) / 100.0,
    shadow: F64(shadow) / 100.0,
    may_jump,
  }

  match fit(brief) {
    :fitted(layout) => {
      expect layout.letters.map(letter => letter.text) == keys.map(key => Text(key.text))
      cast = Point { x: 1.0, y: 1.0 } * F64(shadow * layout.size) / 100.0
      for i, letter in layout.letters {
        for point in inked_points(layout, letter).flat_map(it => [it, it + cast]) {
          expect 0.0 <= point.x <= 1280.0 and 0.0 <= point.y <= 720.0
          expect not areas.any(area => is_in_area(area, point))
          for j, other in layout.letters {
            expect i == j or not [point, point - cast].any(it => is_inked(layout, other, it))
          }
        }
      }
    }
    :unset(:no_room(report)) => expect not report.left_over.is_empty()
    else => expect text.is_blank()
  }
}

// The size, and where each letter that has ink stands, as far as the headline gets.
fn seen_of(outcome: Fit) -> (Int, List<Point>) {
  (size, letters) = match outcome {
    :fitted(layout) => (layout.size, layout.letters)
    :unset(:no_room(report)) => (0, report.letters)
    else => return (0, [])
  }

  (size, letters.filter(letter => letter.box is not none).map(letter => letter.position))
}

fn expect_unseen_to_change_nothing(
  text: Str,
  path: [(Cell, Cell)],
  box: ((Cell, Cell), (Cell, Cell)),
  outline: Percent,
  tracking: Percent,
) {
  // The points are off the grid, so that no fit is so exact that a rounding error decides it.
  points = path.map(cell => (F64(pixel_of(cell).x) * 1.00137, F64(pixel_of(cell).y) * 1.00291))
  pasted = Brief {
    ..brief_along(points, text),
    blocked: [area_between(:box, pixel_of(box.0), pixel_of(box.1)).shape()],
    outline: F64(outline) / 100.0,
    tracking: F64(tracking) / 30.0,
  }

  plain = Brief { ..pasted, headline: block_headline(text.replace("\u{ad}", "")) }
  (size, places) = seen_of(fit(plain))
  (pasted_size, pasted_places) = seen_of(fit(pasted))
  expect pasted_size == size and pasted_places.size == places.size
  for i, place in places { expect (pasted_places[i] - place).length() < 0.02 }
}

test "characters that can't be seen change nothing that can, wherever they are" (
  keys: [(Key, Bool); 7],
  starts_unseen: Bool,
  path: [(Cell, Cell); 3],
  box: ((Cell, Cell), (Cell, Cell)),
  outline: Percent,
  tracking: Percent,
) {
  set_time_limit(120s)
  text = (if starts_unseen { "\u{ad}" } else { "" })
    + keys.map(((key, has_unseen)) => key.text + if has_unseen { "\u{ad}" } else { "" }).join("")
  expect_unseen_to_change_nothing(text, path, box, outline, tracking)
}

test "nor do they tip a tie in centering, in the last nudge or in rounding a position" {
  expect_unseen_to_change_nothing("W \u{ad}AAAAA", [(1, 2), (1, 1), (2, 0)], ((1, 1), (1, 1)), 0, 0)
  expect_unseen_to_change_nothing("\u{ad}AAAAAAA", [(1, 3), (2, 4), (2, 0)], ((3, 0), (3, 0)), 4, 4)
  several = "A\u{ad}".repeat(4) + "AAA"
  expect_unseen_to_change_nothing(several, [(1, 2), (4, 7), (3, 2)], ((0, 0), (0, 0)), 2, 3)
}

// The block font has ink for the last of these, as a real one may.
table Blank   | text: Str {
  space       | " "
  no_break    | "\u{a0}"
  soft_hyphen | "\u{ad}"
  ogham_space | "\u{1680}"
}

type Padding = List<Blank> where it.size <= 5

fn expect_padding_to_change_nothing(plain: Brief, before: [Blank], after: [Blank]) {
  text =
    before.map(it => it.text).join("") + plain.headline.text + after.map(it => it.text).join("")
  expect seen_of(fit(Brief { ..plain, headline: block_headline(text) })) == seen_of(fit(plain))
}

test "blank characters at the ends change neither the size nor where any letter stands" (
  keys: [Key; 5],
  before: Padding,
  after: Padding,
  path: [(Cell, Cell); 3],
  box: ((Cell, Cell), (Cell, Cell)),
  outline: Percent,
  tracking: Percent,
  may_jump: Bool,
) {
  set_time_limit(120s)
  points = path.map(cell => (F64(pixel_of(cell).x), F64(pixel_of(cell).y)))
  plain = Brief {
    ..brief_along(points, "A{keys.map(key => key.text).join("")}j"),
    blocked: [area_between(:box, pixel_of(box.0), pixel_of(box.1)).shape()],
    outline: F64(outline) / 100.0,
    tracking: F64(tracking) / 30.0,
    may_jump,
  }

  expect_padding_to_change_nothing(plain, before, after)
}

test "not even when the headline fills its path exactly" {
  for count in 3..=12 {
    plain = brief_along([(128.0, 400.0), (128.0 + 60.0 * F64(count), 400.0)], "A".repeat(count))
    expect_padding_to_change_nothing(plain, [:space, :soft_hyphen], [:soft_hyphen, :space])
  }
}

table Joint   | text: Str {
  no_break    | "\u{a0}"
  figure      | "\u{2007}"
  narrow      | "\u{202f}"
  with_unseen | "\u{ad}\u{a0}\u{ad}"
}

type Joints = List<Joint> where 1 <= it.size <= 3
type Width = Int where 24 <= it <= 400

// A narrow box could lie in the space itself, with no jump at all.
test "no area comes between words that no-break spaces join, and neither is left over alone" (
  joints: Joints,
  column: Cell,
  width: Width,
  length: Length,
  tracking: Percent,
  may_jump: Bool,
) {
  set_time_limit(120s)
  text = "A BC{joints.map(joint => joint.text).join("")}DE F"
  left = 150 + column * 60
  brief = Brief {
    ..brief_along([(100.0, 400.0), (100.0 + 2.9 * F64(length), 400.0)], text),
    blocked: [blocked_box(left, 200, left + width, 600)],
    tracking: F64(tracking) / 30.0,
    may_jump,
  }

  match fit(brief) {
    :fitted(layout) => {
      joined = layout.letters.filter(letter => letter.text is "C" | "D")
      expect joined.count(letter => letter.position.x < F64(left)) != 1
    }
    :unset(:no_room(report)) =>
      expect report.left_over.contains("BC") == report.left_over.contains("DE")
    else => panic("it's an ordinary headline")
  }
}

test "joined words that only have room apart won't fit" {
  brief = Brief { ..level_brief("AB CD"), blocked: [blocked_box(160, 200, 1040, 600)] }
  expect fit(brief) is :fitted(_)
  expect fit(Brief { ..brief, headline: block_headline("AB\u{a0}CD") }) is :unset(:no_room(report))
    and report.left_over == "AB\u{a0}CD"
}
