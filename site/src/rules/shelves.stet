// Finds a shelf for each line, under the one before, in the room that the areas leave.
//
// The quick search here, `packed`, decides whether the lines have room, and nearly always where
// they go. It pays little heed to left and right, so now and then its shelves can't be aligned.
// Only then is the slow one in full_search.stet asked for others.
import ./area { frame_height, frame_width }
import ./full_search { FullSearch }
import ./letter { Brief }
import ./shelf { Shelf, aligned, shelves_at }
import ./strip { Bounds, Strip, strips_of }

// Puts each strip as high as it will go, with some part straight under the last and `leading`
// pixels below it.
pub fn shelve(strips: [Strip], bounds: Bounds, leading: F64) -> List<Shelf>? {
  var shelver = Shelver { strips, bounds, leading }
  shelver.highest(0.0)
}

// Of all the heights, the one with the fewest jumps, then the closest lines, and then the nearest
// to the middle of the frame.
pub fn shelve_neatly(strips: [Strip], bounds: Bounds, leading: F64) -> List<Shelf>? {
  var shelver = Shelver { strips, bounds, leading }, choices = List<List<Shelf>>()
  for ceiling in bounds.margin..frame_height by 2 {
    choices.push(shelver.highest(F64(ceiling)) else break)
  }

  last = strips.size - 1
  choices.min_by(shelves => {
    (top, bottom) = (shelves[0].y + strips[0].top, shelves[last].y + strips[last].bottom)
    off_center = (top + bottom - F64(frame_height)).abs()
    (shelves.sum(shelf => shelf.jumps), shelves[last].y - shelves[0].y, off_center)
  })
}

// A large size at which `shelve` has a place for all the lines, or else `to_beat`.
pub fn even_size(briefs: [Brief], bounds: Bounds, to_beat: Int) -> Int {
  // These are the strips at each size above `to_beat`, for as long as they have room. Leaving them
  // unaligned saves time, since the largest nearly always will do.
  var roomy = List<List<Strip>>(), size = to_beat
  while briefs.all(brief => size < brief.max_size) {
    strips = strips_of(briefs, size + 1)
    if packed(strips, bounds, 0.0, 0.0) is none { break }
    roomy.push(strips)
    size += 1
  }

  largest = roomy.pop() else return to_beat
  if shelve(largest, bounds, 0.0) is not none { return size }

  // Failing that, it's the size just below the first that can't be shelved.
  to_beat + (roomy.find_where(strips => shelve(strips, bounds, 0.0) is none) else roomy.size)
}

// A full search is slow to set up, and does for any ceiling, so it's kept once it has been needed.
data Shelver { strips: [Strip], bounds: read Bounds, leading: F64, full_search: FullSearch? = none }

// The highest shelves under `ceiling` on which the lines are aligned.
fn Shelver.highest(edit self, ceiling: F64) -> List<Shelf>? {
  if aligned(try packed(@strips, @bounds, @leading, ceiling)) is some(shelves) { return shelves }
  if @full_search is none { @full_search = FullSearch(@strips, @bounds, @leading) }
  @full_search?.highest(ceiling)
}

// Puts each strip in turn on its highest shelf under `ceiling` and the strip before.
fn packed(strips: [Strip], bounds: Bounds, leading: F64, ceiling: F64) -> List<Shelf>? {
  var shelves = List<Shelf>()

  // The highest baseline that's still worth trying for each strip.
  var highest = strips.map(strip => (max(ceiling, F64(bounds.margin)) - strip.top).ceil())
  while shelves.size < strips.size {
    i = shelves.size
    above = copy shelves.last() else {
      shelves.push(try highest_shelf(strips[i], bounds, highest[i], none))
      continue
    }

    touching = above.y + strips[i - 1].bottom - strips[i].top
    shelf =
      try highest_shelf(strips[i], bounds, max(highest[i], (touching + leading).ceil()), above)
    if bounds.max_hole is some(most) and (shelf.y - touching > most or is_aside(shelf, above)) {
      // This strip can come no closer, so the one above has to come down.
      highest[i - 1] = above.y + max((shelf.y - touching - most).ceil(), 1.0)
      shelves.truncate(i - 1)
    } else {
      shelves.push(shelf)
    }
  }

  shelves
}

fn highest_shelf(strip: Strip, bounds: Bounds, from: F64, above: Shelf?) -> Shelf? {
  if strip.length > F64(frame_width) { return none }
  var y = from
  while y + strip.bottom <= F64(frame_height - bounds.margin) {
    best = shelves_at(strip, bounds, y).min_by(shelf => {
      (shelf.jumps, above is some(it) and is_aside(shelf, it), -shelf.spare)
    })

    if best is not none { return best }
    y += 1.0
  }

  none
}

// Whether two shelves have no room in common. If they have some, their letters still may not
// overlap.
fn is_aside(shelf: Shelf, other: Shelf) -> Bool { not shelf.room().overlaps(other.room()) }
