import ./area { Area, Kind, Pixel }
import ./design { Lines, Outline, Shadow, SizeLimit }
import ./headline { characters }
import ./samples { area_between, block_briefs, block_metrics, design_of, level_line }

fn stack(design: Design) -> Design? {
  used = design.texts().flat_map(text => characters(text)) + [" ", " \u{301}"]
  stacked(design, Map.of(used, character => (character, block_metrics(character))))
}

fn lines_of(texts: [Text]) -> Lines { texts.map(text => level_line(text, 0, 9, 9)) }

// Only the left of the frame is open.
fn in_column(width: area.X, lines: Lines) -> Design {
  Design { lines, areas: [Area { kind: :box, left: width, top: 0, right: 1280, bottom: 720 }] }
}

test "the words are broken where the longest line is shortest" {
  expect stack(in_column(500, lines_of(["A B CDEFGH I J  K"])))?.texts()
    == some(["A B", "CDEFGH", "I J  K"])

  // Counting characters would put the A with the W's, which are wide.
  expect stack(in_column(500, lines_of(["WWW A BCDE FGHIK"])))?.texts()
    == some(["WWW", "A BCDE", "FGHIK"])
}

test "there are no more lines than it takes" {
  expect stack(design_of(lines_of([" GO ", "  ", " NOW "])))?.texts() == some(["GO NOW"])
  expect stack(in_column(500, lines_of(["A B CDEFGHIK"])))?.texts() == some(["A B", "CDEFGHIK"])
}

test "lines keep their settings by number, and new ones copy the last" {
  red = Line { ..level_line("", 0, 9, 9), fill: "#ff0000", edge: "#ffffff", max_size: 150 }
  found = stack(in_column(500, lines_of(["ABC DEF GHI"]) + [red])) else panic("there's room")
  expect found.lines.map(line => (Int(line.max_size), Text(line.fill), Text(line.edge)))
    == [(200, "#ffe83d", "#1d0b2b"), (150, "#ff0000", "#ffffff"), (150, "#ff0000", "#ffffff")]
}

test "a line whose largest size is small isn't used if the rest do better without it" {
  small = Line { ..level_line("DEF", 0, 9, 9), max_size: 40 }
  expect stack(in_column(500, lines_of(["ABC"]) + [small]))?.texts() == some(["ABC DEF"])
}

test "the spaces that it drops and adds count toward the limit" {
  word = "A".repeat(50)
  expect stack(design_of(lines_of(["{word} {word} {word}"])))?.texts() == some([word, word, word])
  expect stack(design_of(lines_of(["{word} {word} {word}A"]))) is none
  spaced = "A{" ".repeat(147)}B"
  expect stack(design_of(lines_of([spaced, "C"])))?.texts() == some(["A", "B C"])
}

test "there's no stacking what's blank or can't be set" {
  expect stack(design_of(lines_of([each("", "  ", "A ש", "A Ø", "Ø", "A ".repeat(2000))]))) is none
}

test "lines aren't joined if an accent would land on the space" {
  expect stack(design_of(lines_of(["A", "\u{301}B"])))?.texts() == some(["A", "\u{301}B"])
}

// How many pixels the nearest box is from an edge of the frame.
fn least_inset(design: Design) -> F64 {
  :fitted(composition) = arrange(block_briefs(design)) else panic("what Stack gives fits")
  corners = composition.entries().flat_map(entry => entry.letter.box?.corners else [])
  insets = corners.flat_map(it => [it.x, it.y, 128_000 - it.x, 72_000 - it.y])
  F64(insets.min() else panic("it has letters")) / 100.0
}

// Only the top of the frame is open, and of that only what's beside these areas.
fn in_strip(height: area.Y, text: Str, areas: [Area] = []) -> Design {
  below = Area { kind: :box, left: 0, top: height, right: 1280, bottom: 720 }
  Design { lines: lines_of([text]), areas: [below] + areas }
}

fn size_of(design: Design) -> Int? {
  :fitted(composition) = arrange(block_briefs(design)) else return none
  composition.layouts.filter_map(layout => layout?.size).min()
}

test "the margin is given up only if not even the smallest size fits inside it" {
  // At size 28 a box reaches 22.28 pixels above the baseline, and 2.68 below it.
  small = stack(in_strip(50, "GO NOW")) else panic("there's room")
  expect size_of(small) == 28 and least_inset(small) >= 24.0
  jammed = stack(in_strip(49, "GO NOW")) else panic("there's room")
  expect size_of(jammed) == 56 and least_inset(jammed) < 2.0
}

test "a line whose path has slack doesn't grow into the margin" {
  post = Area { kind: :box, left: 500, top: 0, right: 780, bottom: 720 }
  for height in 120..130 {
    for design in [in_strip(height, "j"), in_strip(height, "ABC DEF", areas: [post])] {
      expect 24.0 <= least_inset(stack(design) else panic("there's room")) < 28.0
    }
  }
}

fn baselines(design: Design) -> List<Int> { design.lines.map(line => line.path[0].y) }

// At their largest size of 100, two words have room above and below a bar, or smaller under it.
fn across_bar(bottom: area.Y) -> Design {
  column = in_column(300, [Line { ..level_line("ABC DEF", 0, 9, 9), max_size: 100 }])
  bar = Area { kind: :box, left: 0, top: 130, right: 1280, bottom }
  stack(Design { ..column, areas: column.areas + [bar] }) else panic("there's room")
}

test "a tenth of the size is given up to close a hole, and no more" {
  // At size 90 a box reaches 69.4 pixels above the baseline, and 6.4 below it.
  expect size_of(across_bar(543)) == 90 and baselines(across_bar(543)) == [613, 689]
  expect size_of(across_bar(544)) == 100 and baselines(across_bar(544))[0] < 130
}

test "if the lines can't be really close, a small hole is preferred to a large one" {
  // Each of three slots has room for one line. The top one has the most.
  column = in_column(220, lines_of(["ABC DEF"]))
  bars = [(150, 490), (570, 618)].map(((top, bottom)) => {
    Area { kind: :box, left: 0, top, right: 1280, bottom }
  })

  found = stack(Design { ..column, areas: column.areas + bars }) else panic("there's room")
  expect baselines(found).size == 2 and baselines(found)[0] > 490
}

test "lines that don't jump stay on one side of a subject in the middle" {
  subject = Area {
    kind: :oval,
    left: 440,
    top: each(0, 100),
    right: each(839, 840, 841),
    bottom: 720,
  }

  design = Design { lines: lines_of(["ABC WD EFj"]), areas: [subject], may_jump: false }
  found = stack(design) else panic("there's room")
  expect found.lines.size == 3 and found.lines.count(line => line.path[0].x < 640) is 0 | 3
}

// The first and last x of each line's boxes.
fn sides_of(design: Design) -> List<(Int, Int)> {
  :fitted(composition) = arrange(block_briefs(design)) else panic("what Stack gives fits")
  composition.lines().map(((_, layout)) => {
    xs = layout.letters.flat_map(letter => letter.box?.corners else []).map(corner => Int(corner.x))
    (xs.min() else panic("it has letters"), xs.max() else panic("it has letters"))
  })
}

fn is_each_under_the_last(design: Design) -> Bool {
  sides = sides_of(design)
  List
    .filled_by(sides.size - 1, i => i)
    .all(i => max(sides[i].0, sides[i + 1].0) < min(sides[i].1, sides[i + 1].1))
}

type Slot = Int where 0 <= it <= 10

// All that's open is three windows, one under another. Each is 100 pixels high.
fn with_windows(windows: [(Int, Int)]) -> List<Area> {
  var areas: List<Area> = [(0, 100), (200, 300), (400, 500), (600, 720)].map(((top, bottom)) => {
    Area { kind: :box, left: 0, top, right: 1280, bottom }
  })

  for i, (left, right) in windows {
    row = Area { kind: :box, left: 0, top: 100 + 200 * i, right: 1280, bottom: 200 + 200 * i }
    areas.extend([Area { ..row, right: left }, Area { ..row, left: right }])
  }

  areas
}

test "lines are slid under one another if their windows allow it, and otherwise aren't used" (
  slots: [(Slot, Slot); 3],
  max_size: SizeLimit,
) {
  set_time_limit(120s)
  windows = slots.map(((left, width)) => (40 + 50 * left, 290 + 50 * left + 40 * width))
  line = Line { ..level_line("ABCD ABCD ABCD", 0, 9, 9), max_size }
  found = stack(Design { lines: [line], areas: with_windows(windows) }) else panic("there's room")
  expect is_each_under_the_last(found) and least_inset(found) >= 24.0

  // At size 90 a word takes 240 pixels, of which its boxes span all but a few.
  can_be_chained = List
    .filled_by(windows[1].1 - windows[1].0 - 240, i => windows[1].0 + i)
    .any(
      x => [windows[0], windows[2]].all(((left, right)) => left + 20 < x + 240 and x < right - 20)
    )
  if can_be_chained { expect (size_of(found) else 0) >= min(max_size, 90) * 9 / 10 }
}

table Key     | text: Str {
  a           | "A"
  w           | "W"
  accent      | "e\u{301}"
  space       | " "
  pair        | " j "
  no_break    | "A\u{a0}B"
  soft_hyphen | "C\u{ad}D"
}

type Cell = Int where 0 <= it <= 8

fn split_at_spaces(design: Design) -> List<Text> {
  design.texts()
    .join(" ")
    .split(' ')
    .list()
    .filter(word => not word.is_empty())
    .map(word => Text(word))
}

test "whatever the words and the areas, the same words come back in order, inside the margin" (
  keys: [[Key; 4]; 3],
  blocked: [(Kind, Cell, Cell, Cell, Cell); 2],
  may_jump: Bool,
  outline: Outline,
  shadow: Shadow,
) {
  set_time_limit(120s)

  // The areas leave the top of the frame open, so there's always room.
  areas = blocked.map(
    ((kind, left, top, right, bottom)) => area_between(
      kind,
      Pixel { x: left * 160, y: 160 + top * 70 },
      Pixel { x: 1280 - right * 160, y: 720 - bottom * 70 },
    )
  )
  before = Design {
    lines: lines_of(keys.map(line => line.map(key => key.text).join(""))),
    areas,
    may_jump,
    outline,
    shadow,
  }

  if split_at_spaces(before).is_empty() { return }
  after = stack(before) else panic("there's room")
  expect split_at_spaces(after) == split_at_spaces(before)
  expect least_inset(after) >= 24.0 and is_each_under_the_last(after)
  expect Design { ..after, lines: before.lines } == before
  for i, line in after.lines {
    expect line.text == line.text.trim() and not line.text.is_empty()
    expect line.path.size == 2
      and line.path[0].y == line.path[1].y
      and line.path[0].x < line.path[1].x
    expect i == 0 or after.lines[i - 1].path[0].y < line.path[0].y
  }
}
