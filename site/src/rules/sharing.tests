import ./area { Area, Kind, Pixel }
import ./arrangement { arrange }
import ./composition { compose }
import ./design { Design, Line, Lines, SizeLimit }
import ./fit { fit }
import ./samples { area_between, block_briefs, level_line }

fn layouts(lines: Lines) -> List<Layout> {
  :fitted(composition) = arrange(block_briefs(Design { lines, areas: [], outline: 0 }))
    else panic("the lines should fit")
  composition.layouts.filter_map(layout => layout)
}

fn sizes(lines: Lines) -> List<Int> { layouts(lines).map(layout => layout.size) }

test "a line shrinks to fit under another, which keeps its size" {
  // A box is 0.7 em high, and a pixel more at the top and the bottom.
  rows = [300, 420, 500].map(y => level_line("AAAAA", 300, 950, y))
  (upper, middle, lower) = (rows[0], rows[1], rows[2])
  expect sizes([upper, middle]) == [200, 168] and sizes([middle, upper]) == [168, 200]
  expect sizes([lower, upper, middle]) == [111, 200, 168]
  for layout in layouts([upper, middle, lower]) {
    expect layout.letters[2].position.x.is_near(625.0, 16.0)
  }
}

test "a large line gives way to a small one" {
  // The short line's first box starts at x = 645, and the long line's last ends at 41 + 3.55 em.
  (long, short) = (level_line("AAAAAA", 40, 840, 400), level_line("AAAAA", 640, 1001, 400))
  expect sizes([long, short]) == [170, 120] and sizes([short, long]) == [120, 170]
}

test "lines move along before they shrink" {
  expect sizes([level_line("AAA", 100, 700, 400), level_line("AAA", 300, 900, 400)]) == [200, 200]
}

test "lines on one path share it evenly" {
  line = level_line("AAAA", 40, 1240, 400)
  expect sizes([line, line, line]).all(size => 163 <= size <= 175)
}

test "two lines still share evenly when a third is the smallest" {
  line = level_line("AAAAAA", 40, 1240, 400)
  found = sizes([line, level_line("AAAAA", 100, 221, 100), line])
  expect found[1] == 40 and found[0] >= 163 and found[2] >= 163
}

// A coarse grid near the middle, so that generated paths often meet.
type Cell = Int where 0 <= it <= 6
data Sketch { text: Cell, path: [(Cell, Cell); 3], is_bent: Bool }

const texts = ["AB", "WjA", "A BC", "", "AjA WAB", "ABCDEF", "A B\u{a0}C"]

fn pixel_of(cell: (Cell, Cell)) -> Pixel { Pixel { x: 250 + cell.0 * 130, y: 200 + cell.1 * 55 } }

fn line_of(sketch: Sketch) -> Line {
  [from, by_way_of, to] = sketch.path
  cells: List<(Cell, Cell)> = if sketch.is_bent { [from, by_way_of, to] } else { [from, to] }
  Line { text: texts[sketch.text], path: cells.map(pixel_of) }
}

// The smallest size that the artist would get by giving every line this largest size, if that
// leaves them clear of one another.
fn by_hand(briefs: [Brief], max_size: SizeLimit) -> Int? {
  fits = briefs.map(brief => fit(Brief { ..brief, max_size }))
  if fits.any(it => it.is_problem()) { return none }
  composition = try compose(fits.map(it => it.layout()))
  composition.layouts.filter_map(layout => layout?.size).min()
}

test "the smallest line is about as large as turning down every line's largest size could make it" (
  sketches: [Sketch; 3],
  blocked: (Kind, (Cell, Cell)),
  may_jump: Bool,
) {
  set_time_limit(120s)
  area = area_between(blocked.0, pixel_of(blocked.1), pixel_of((3, 6)))
  briefs = block_briefs(Design { lines: sketches.map(line_of), areas: [area], may_jump })
  smallest = match arrange(briefs) {
    :fitted(composition) => composition.layouts.filter_map(layout => layout?.size).min() else 0
    else => 0
  }

  for max_size in 30..=200 by 10 {
    if by_hand(briefs, max_size) is some(size) { expect smallest * 100 >= size * 95 }
  }
}
