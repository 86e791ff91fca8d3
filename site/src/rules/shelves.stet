// Finds a shelf for each line, under the one before, in the room that the areas leave.
import ./area { frame_height, frame_width }
import ./shelf { Shelf, aligned, shelves_at }
import ./strip { Bounds, Stretch, Strip }

// Puts each strip as high as it will go, with some part straight under the last and `leading`
// pixels below it.
pub fn shelve(strips: [Strip], bounds: Bounds, leading: F64) -> List<Shelf>? {
  aligned(try highest_shelves(strips, bounds, leading, 0.0))
    else Search(strips, bounds, leading).highest(0.0)
}

// Whether the strips have room, though it may be off to the side of one another.
pub fn have_room(strips: [Strip], bounds: Bounds) -> Bool {
  highest_shelves(strips, bounds, 0.0, 0.0) is not none
}

// Puts each strip as high as it will go under `ceiling`. That's quick, and its lines nearly always
// can be aligned.
fn highest_shelves(strips: [Strip], bounds: Bounds, leading: F64, ceiling: F64) -> List<Shelf>? {
  var shelves = List<Shelf>()

  // The highest baseline that's still worth trying for each strip.
  var highest = strips.map(strip => (max(ceiling, F64(bounds.margin)) - strip.top).ceil())
  while shelves.size < strips.size {
    i = shelves.size
    above = copy shelves.last() else {
      shelves.push(try highest_shelf(strips[i], bounds, highest[i], none))
      continue
    }

    touching = above.y + strips[i - 1].bottom - strips[i].top
    shelf =
      try highest_shelf(strips[i], bounds, max(highest[i], (touching + leading).ceil()), above)
    if bounds.max_hole is some(most) and (shelf.y - touching > most or is_aside(shelf, above)) {
      // This strip can come no closer, so the one above has to come down.
      highest[i - 1] = above.y + max((shelf.y - touching - most).ceil(), 1.0)
      shelves.truncate(i - 1)
    } else {
      shelves.push(shelf)
    }
  }

  shelves
}

// Whether two shelves have no room in common. If they have some, their letters still may not
// overlap.
fn is_aside(shelf: Shelf, other: Shelf) -> Bool { not shelf.room().overlaps(other.room()) }

// The slow way, for when the highest shelves are off to the side of one another. `options` has each
// strip's shelves from the top down, cut to where the next strip can go under them.
data Search { strips: [Strip], leading: F64, max_hole: F64?, options: List<List<Shelf>> }

fn Search.new(strips: [Strip], bounds: Bounds, leading: F64) -> Search {
  options = strips.map(strip => all_shelves(strip, bounds))
  var search = Search { strips, leading, max_hole: bounds.max_hole, options }
  for i in reverse 1..strips.size {
    search.options[i - 1] = search.options[i - 1].filter_map(shelf => search.useful_part(shelf, i))
  }

  search
}

// The shelves of strip `i` that are at a height to come after this one.
fn Search.after(self, above: Shelf, i: Size) -> [Shelf] {
  touching = above.y + @strips[i - 1].bottom - @strips[i].top
  lower = @options[i][@options[i].partition_point(shelf => shelf.y < touching + @leading)..]
  most = @max_hole else return lower
  lower[..lower.partition_point(shelf => shelf.y - touching <= most)]
}

// It's none if strip `next` can go under no part of the shelf.
fn Search.useful_part(self, shelf: Shelf, next: Size) -> Shelf? {
  var useful = Stretch { left: F64.infinity(), right: -F64.infinity() }
  for below in @after(shelf, next) {
    near = shelf.middles_to_overlap(below)
    if near.right < shelf.middle or shelf.middle + shelf.spare < near.left { continue }
    useful = Stretch { left: min(useful.left, near.left), right: max(useful.right, near.right) }
  }

  shelf.narrowed(useful)
}

// The first shelves under `ceiling` that can be aligned.
fn Search.highest(self, ceiling: F64) -> List<Shelf>? {
  for first in @options[0] {
    if ceiling - @strips[0].top <= first.y and @finished([first]) is some(found) { return found }
  }

  none
}

fn Search.finished(self, shelves: [Shelf]) -> List<Shelf>? {
  if shelves.size == @strips.size { return aligned(shelves) }
  above = shelves[shelves.size - 1]
  for shelf in @after(above, shelves.size) {
    next = shelf.narrowed_to_overlap(above) else continue
    if @finished(shelves + [next]) is some(found) { return found }
  }

  none
}

// Of all the heights, the one with the fewest jumps, then the closest lines, and then the nearest
// to the middle of the frame.
pub fn shelve_neatly(strips: [Strip], bounds: Bounds, leading: F64) -> List<Shelf>? {
  var choices = List<List<Shelf>>(), search: Search? = none
  for ceiling in bounds.margin..frame_height by 2 {
    highest = highest_shelves(strips, bounds, leading, F64(ceiling)) else break
    found = aligned(highest)
    if found is none and search is none { search = Search(strips, bounds, leading) }
    choices.push(found else search?.highest(F64(ceiling)) else break)
  }

  last = strips.size - 1
  choices.min_by(shelves => {
    (top, bottom) = (shelves[0].y + strips[0].top, shelves[last].y + strips[last].bottom)
    off_center = (top + bottom - F64(frame_height)).abs()
    (shelves.sum(shelf => shelf.jumps), shelves[last].y - shelves[0].y, off_center)
  })
}

fn highest_shelf(strip: Strip, bounds: Bounds, from: F64, above: Shelf?) -> Shelf? {
  if strip.length > F64(frame_width) { return none }
  var y = from
  while y + strip.bottom <= F64(frame_height - bounds.margin) {
    best = shelves_at(strip, bounds, y).min_by(shelf => {
      (shelf.jumps, above is some(it) and is_aside(shelf, it), -shelf.spare)
    })

    if best is not none { return best }
    y += 1.0
  }

  none
}

// From the top down, and at each height the best first.
fn all_shelves(strip: Strip, bounds: Bounds) -> List<Shelf> {
  var shelves = List<Shelf>(), y = (F64(bounds.margin) - strip.top).ceil()
  while y + strip.bottom <= F64(frame_height - bounds.margin) {
    var level = shelves_at(strip, bounds, y)
    level.sort_with((a, b) => (a.jumps, -a.spare) < (b.jumps, -b.spare))
    shelves.extend(level)
    y += 1.0
  }

  shelves
}
