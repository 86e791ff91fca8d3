// The slow search for shelves, which tries every one that each strip has. It's for when the shelves
// that shelves.stet has packed are off to the side of one another.
import ./area { frame_height }
import ./shelf { Shelf, aligned, shelves_at }
import ./strip { Bounds, Stretch, Strip }

// `options` has each strip's shelves from the top down, cut to where the next strip can go under
// them.
pub type FullSearch { strips: [Strip], leading: F64, max_hole: F64?, options: List<List<Shelf>> }

pub fn FullSearch.new(strips: [Strip], bounds: Bounds, leading: F64) -> FullSearch {
  options = strips.map(strip => all_shelves(strip, bounds))
  var search = FullSearch { strips, leading, max_hole: bounds.max_hole, options }
  for i in reverse 1..strips.size {
    search.options[i - 1] = search.options[i - 1].filter_map(shelf => search.useful_part(shelf, i))
  }

  search
}

// The first shelves under `ceiling` that can be aligned.
pub fn FullSearch.highest(self, ceiling: F64) -> List<Shelf>? {
  for first in @options[0] {
    if ceiling - @strips[0].top <= first.y and @finished([first]) is some(found) { return found }
  }

  none
}

fn FullSearch.finished(self, shelves: [Shelf]) -> List<Shelf>? {
  if shelves.size == @strips.size { return aligned(shelves) }
  above = shelves[shelves.size - 1]
  for shelf in @after(above, shelves.size) {
    next = shelf.narrowed_to_overlap(above) else continue
    if @finished(shelves + [next]) is some(found) { return found }
  }

  none
}

// The shelves of strip `i` that are at a height to come after this one.
fn FullSearch.after(self, above: Shelf, i: Size) -> [Shelf] {
  touching = above.y + @strips[i - 1].bottom - @strips[i].top
  lower = @options[i][@options[i].partition_point(shelf => shelf.y < touching + @leading)..]
  most = @max_hole else return lower
  lower[..lower.partition_point(shelf => shelf.y - touching <= most)]
}

// It's none if strip `next` can go under no part of the shelf.
fn FullSearch.useful_part(self, shelf: Shelf, next: Size) -> Shelf? {
  var useful = Stretch { left: F64.infinity(), right: -F64.infinity() }
  for below in @after(shelf, next) {
    near = shelf.middles_to_overlap(below)
    if near.right < shelf.middle or shelf.middle + shelf.spare < near.left { continue }
    useful = Stretch { left: min(useful.left, near.left), right: max(useful.right, near.right) }
  }

  shelf.narrowed(useful)
}

// From the top down, and at each height the best first.
fn all_shelves(strip: Strip, bounds: Bounds) -> List<Shelf> {
  var shelves = List<Shelf>(), y = (F64(bounds.margin) - strip.top).ceil()
  while y + strip.bottom <= F64(frame_height - bounds.margin) {
    var level = shelves_at(strip, bounds, y)
    level.sort_with((a, b) => (a.jumps, -a.spare) < (b.jumps, -b.spare))
    shelves.extend(level)
    y += 1.0
  }

  shelves
}
