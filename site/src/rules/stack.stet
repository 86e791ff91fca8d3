// Breaks a headline afresh into lines, and gives them paths on which they come out large.
import ./area { is_inset }
import ./arrangement { arrange, can_be_spelled }
import ./curve { Curve }
import ./design { Design, Line, Route, max_lines }
import ./fit { fit, max_characters, min_size }
import ./headline { Metrics }
import ./layout { Layout }
import ./letter { Brief }
import ./lines { level_path }
import ./shape { Coordinate }
import ./shelves { even_size, shelve, shelve_neatly }
import ./strip { Bounds, Strip, strips_of }
import ./words { Word, breakings, have_same_words, joined, words_of }

// How many pixels the letters are kept from the frame's edges, unless nothing fits so.
const usual_margin = 24

// The holes that are allowed between lines that count as close, in ems of the largest stacking.
// Each is tried only if the one before would cost too much of the size.
const close_holes = [0.25, 0.5, 1.0]

// A design that fits, and the size of its smallest line.
data Stacking { design: Design, size: Int }

// Whether it has that design's words and that size, keeps the margin, and reads in order.
spec fn Stacking.is_of(self, design: Design, measured: Map<Text, Metrics>, margin: Size) -> Bool {
  have_same_words(@design.texts(), design.texts())
    and checked_size(@design, measured, margin) == @size
    and fits_inside(@design, measured, margin)
    and reads_in_order(@design, measured)
}

// Whether the design fits, with no corner of a box nearer than `margin` to an edge of the frame.
spec fn fits_inside(design: Design, measured: Map<Text, Metrics>, margin: Size) -> Bool {
  briefs = design.briefs(measured) else return false
  :fitted(composition) = arrange(briefs) else return false
  every line in composition.layouts {
    if line is some(layout) { is_inside(layout, margin) }
  }
}

spec fn is_inside(layout: Layout, margin: Size) -> Bool {
  every letter in layout.letters {
    if letter.box is some(box) {
      every corner in box.corners {
        100 * margin <= corner.x <= 100 * (1280 - margin)
          and 100 * margin <= corner.y <= 100 * (720 - margin)
      }
    }
  }
}

// Whether the design fits, and each line has some part straight under the line before.
spec fn reads_in_order(design: Design, measured: Map<Text, Metrics>) -> Bool {
  briefs = design.briefs(measured) else return false
  :fitted(composition) = arrange(briefs) else return false
  every i in 1..composition.layouts.size {
    composition.layouts[i - 1] is some(above)
      and composition.layouts[i] is some(below)
      and starts_before_end_of(above, below)
      and starts_before_end_of(below, above)
  }
}

// Whether some corner of one line's boxes is to the left of some corner of the other's.
spec fn starts_before_end_of(one: Layout, other: Layout) -> Bool {
  any letter in one.letters {
    any other_letter in other.letters {
      letter.box is some(box)
        and other_letter.box is some(other_box)
        and any corner in box.corners {
          any other_corner in other_box.corners { corner.x < other_corner.x }
        }
    }
  }
}

// It's none if nothing that it tries has room.
pub fn stacked(design: Design, measured: Map<Text, Metrics>) -> Design? {
  // No word is lost, repeated, split or moved, and the lines fit.
  claim if result is some(found) {
    have_same_words(found.texts(), design.texts()) and fits_inside(found, measured, 0)
  }

  // No line is off to the side of the one before, where it could be read out of turn.
  claim if result is some(found) { reads_in_order(found, measured) }

  // If it finds anything that fits 24 pixels from the edges, it keeps that margin, and closing the
  // holes costs at most a tenth of the size.
  spec inside = Bounds { areas: design.areas, margin: 24 }
  claim if largest(design, measured, inside, min_size) is some(loose) {
    result is some(found)
      and fits_inside(found, measured, 24)
      and checked_size(found, measured, 24) is some(size)
      and 10 * size >= 9 * loose.size
  }

  (closest(design, measured, usual_margin) else try closest(design, measured, 0)).design
}

// Gives up as much as a tenth of the size to have the lines close under one another.
fn closest(design: Design, measured: Map<Text, Metrics>, margin: Size) -> Stacking? {
  claim match largest(design, measured, Bounds { areas: design.areas, margin }, min_size) {
    some(loose) => result is some(found)
      and found.is_of(design, measured, margin)
      and 10 * found.size >= 9 * loose.size
    none => result is none
  }

  var bounds = Bounds { areas: design.areas, margin }
  loose = try largest(design, measured, bounds, min_size)
  at_least = max(loose.size - loose.size / 10, min_size)
  for ems in close_holes {
    bounds.max_hole = ems * F64(loose.size)
    if largest(design, measured, bounds, at_least) is some(close) { return close }
  }

  loose
}

fn largest(
  design: Design,
  measured: Map<Text, Metrics>,
  bounds: Bounds,
  at_least: Int,
) -> Stacking? {
  claim if result is some(found) {
    found.is_of(design, measured, bounds.margin) and found.size >= at_least
  }

  words = words_of(design.texts())
  if words.sum(word => word.characters.size) > max_characters { return none }
  var best: Stacking? = none
  for count in 1..=max_lines {
    found = best_with(count, words, design, measured, bounds, at_least) else continue
    size = checked_size(found, measured, bounds.margin) else continue
    if size > (best?.size else at_least - 1) { best = Stacking { design: found, size } }
  }

  best
}

// The check on which Stack's proofs rest. The lines, as the page sets them, have to fit, keep the
// margin, and each overlap the one before from side to side. If so, it gives the smallest's size.
fn checked_size(design: Design, measured: Map<Text, Metrics>, margin: Size) -> Int? {
  claim if result is not none {
    fits_inside(design, measured, margin) and reads_in_order(design, measured)
  }

  :fitted(composition) = arrange(try design.briefs(measured)) else return none
  layouts = composition.layouts.filter_map(layout => layout)
  if layouts.any(layout => is_in_margin(layout, margin)) { return none }
  for i in 1..composition.layouts.size {
    (above, below) = (try composition.layouts[i - 1], try composition.layouts[i])
    if not overlap_sideways(above, below) { return none }
  }

  layouts.map(layout => layout.size).min()
}

fn overlap_sideways(above: Layout, below: Layout) -> Bool {
  claim if result {
    starts_before_end_of(above, below) and starts_before_end_of(below, above)
  }

  (some(one), some(other)) = (left_and_right(below), left_and_right(above)) else return false
  one.0 < other.1 and other.0 < one.1
}

// How far a line's boxes go on each side.
fn left_and_right(layout: Layout) -> (Coordinate, Coordinate)? {
  xs = layout.letters.flat_map(letter => letter.box?.corners else []).map(corner => corner.x)
  (try xs.min(), try xs.max())
}

fn is_in_margin(layout: Layout, margin: Size) -> Bool {
  claim result == not is_inside(layout, margin)

  layout.letters.any(letter => letter.box is some(box) and not is_inset(box, margin))
}

// Tries every breaking into so many lines. The most even one wins a tie.
fn best_with(
  count: Size,
  words: [Word],
  design: Design,
  measured: Map<Text, Metrics>,
  bounds: Bounds,
  at_least: Int,
) -> Design? {
  claim if result is some(found) { have_same_words(found.texts(), design.texts()) }

  choices = breakings(0, words.size, count)
    .map(spans => spans.map(span => joined(words[span.start..span.end])))
    .filter(lines => lines.sum(line => line.size) <= max_characters)
    .sorted_by(lines => lines.sum(line => line.size * line.size))

  var best: Design? = none, best_size = at_least - 1
  for lines in choices {
    broken = with_texts(design, lines.map(line => line.join("")))
    briefs = broken.briefs(measured) else continue
    if not briefs.all(brief => can_be_spelled(brief)) { continue }
    size = even_size(briefs, bounds, best_size)
    if size > best_size and have_same_words(broken.texts(), design.texts()) {
      (best, best_size) = (broken, size)
    }
  }

  chosen = try best
  on_shelves(chosen, try chosen.briefs(measured), bounds, best_size)
}

// Lines keep their settings by number, and new ones copy the last.
fn with_texts(design: Design, texts: [Text]) -> Design {
  last = design.lines.size - 1
  lines = List.filled_by(texts.size, i => Line { ..design.lines[min(i, last)], text: texts[i] })
  Design { ..design, lines }
}

// Gives paths to lines that all have room at this size. What room is left goes first to a little
// air between them, and then to those that can grow.
fn on_shelves(take design: Design, briefs: [Brief], bounds: Bounds, size: Int) -> Design {
  claim result.texts() == old design.texts()

  var strips = strips_of(briefs, size), sizes = briefs.map(_ => size)
  leading = [F64(size) / 8.0, F64(size) / 16.0].first_where(
    pixels => shelve(strips, bounds, pixels) is not none
  ) else 0.0

  var level = size
  while sizes.has(level) {
    for i, brief in briefs {
      if sizes[i] < level or level == brief.max_size { continue }
      trial = strips[..i] + [Strip(brief, level + 1)] + strips[i + 1..]
      if shelve(trial, bounds, leading) is not none { (strips, sizes[i]) = (trial, level + 1) }
    }

    level += 1
  }

  shelves = shelve_neatly(strips, bounds, leading) else panic("the strips have room")
  for i, shelf in shelves {
    is_largest = sizes[i] == briefs[i].max_size
    path = if is_largest { shelf.whole_path() } else { shelf.tight_path() }
    design.lines[i].path = reined_in(path, briefs[i], bounds.margin)
  }

  design
}

// The fit knows nothing of the margin, and grows a line into it if the path has slack, as it has
// for a jump or a narrow letter. So this cuts from a level path's ends just enough to stop that.
fn reined_in(path: Route, brief: Brief, margin: Size) -> Route {
  if not grows_into_margin(path, brief, margin) { return path }
  var too_little = 0, enough = path[1].x - path[0].x
  while enough - too_little > 1 {
    cut = (too_little + enough) / 2
    if grows_into_margin(shortened(path, cut), brief, margin) {
      too_little = cut
    } else {
      enough = cut
    }
  }

  shortened(path, enough)
}

fn grows_into_margin(path: Route, brief: Brief, margin: Size) -> Bool {
  curve = Curve.through(path.map(pixel => pixel.point()))
  fit(Brief { ..brief, curve }) is :fitted(layout) and is_in_margin(layout, margin)
}

fn shortened(path: Route, pixels: Int) -> Route {
  level_path(path[0].x + pixels / 2, path[1].x - pixels.ceil_div(2), path[0].y)
}
