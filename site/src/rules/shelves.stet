// Finds level paths for lines, each under the one before, in the room that the areas leave. It
// takes a line for a row of rectangles, which is far quicker than setting its letters.
import ./area { Area, Pixel, frame_height, frame_width }
import ./design { Route }
import ./letter { Brief }
import ./point { Point }
import ./spacing { Setter, word_step }

// Shapes that touch aren't apart, so this many pixels are kept between them.
const hair = 0.05

// The shape that an oval blocks reaches this much further from its middle than the oval does.
const oval_reach = 1.006

// The pixels at each end of a strip that its letters may not reach, once it's on whole pixels.
const leeway = 2.0

// The fit centers a line in steps, so lines that overlap by fewer pixels than this might not.
const sure_overlap = 25.0

// Where shelves may go: off the areas, and `margin` pixels or more from the frame's edges. With a
// `max_hole`, there are no more pixels than that between one line and the next.
pub data Bounds { areas: List<Area>, margin: Size = 0, max_hole: F64? = none }

data Stretch { left: F64, right: F64 }

// The room that a line takes at one size, in pixels from the start of a level path. It can jump
// over an area between two of its pieces, but may land as much as a stride beyond it.
pub type Strip { top: F64, bottom: F64, length: F64, pieces: List<Stretch>, stride: F64 }
  where pieces.size > 0

pub fn Strip.new(brief: Brief, size: Size) -> Strip {
  (setter, shadow) = (Setter(brief, size), brief.shadow_offset(size))
  var top = 0.0, bottom = 0.0, along = 0.0, pieces = List<Stretch>()
  for span in setter.unbroken_spans() {
    var boxes = List<Stretch>()
    for i in span.start..span.end {
      along += setter.gaps[i]
      extent = brief.extent(brief.headline.glyphs[i], size) else continue
      (top, bottom) = (min(top, extent.top), max(bottom, extent.bottom + shadow))
      boxes.push(Stretch { left: along + extent.left, right: along + extent.right + shadow })
    }

    // The spare pixel is for the slightly smaller sizes that the fit tries on its way to this one.
    pieces.push(Stretch { left: boxes[0].left - 1.0, right: boxes[boxes.size - 1].right + hair })
  }

  length = (setter.length_from(0) + hair).ceil()
  Strip { top: top - hair, bottom: bottom + hair, length, pieces, stride: word_step * F64(size) }
}

// A place for a strip on the baseline `y`. It needs all but `spare` of the way from `left` to
// `right`. If it starts at `left`, its letters span `reach` pixels on each side of `middle`.
pub data Shelf { y: F64, left: F64, right: F64, spare: F64, jumps: Int, middle: F64, reach: F64 }

pub fn Shelf.whole_path(self) -> Route { @path(0.0) }

// A line on this path can hardly grow out of its strip, unless it jumps.
pub fn Shelf.tight_path(self) -> Route { @path(@spare) }

fn Shelf.path(self, trimmed: F64) -> Route {
  ends = [@left + (trimmed / 2.0).floor(), @right - (trimmed / 2.0).ceil()]
  ends.map(x => Pixel.nearest(Point { x, y: @y }))
}

fn Shelf.is_under(self, above: Shelf) -> Bool { @left < above.right and above.left < @right }

// The part of the shelf on which the line's middle is in this stretch.
fn Shelf.narrowed(self, middles: Stretch) -> Shelf? {
  first = max((middles.left - @middle).ceil(), 0.0)
  last = min((middles.right - @middle).floor(), @spare)
  if last < first { return none }
  Shelf {
    ..self,
    left: @left + first,
    right: @right - (@spare - last),
    spare: last - first,
    middle: @middle + first,
  }
}

// Where the line's middle has to be for its span to overlap that of a line on the other shelf.
fn Shelf.middles_near(self, other: Shelf) -> Stretch {
  apart = @reach + other.reach
  Stretch { left: other.middle - apart, right: other.middle + other.spare + apart }
}

fn Shelf.overlapping(self, other: Shelf) -> Shelf? { @narrowed(@middles_near(other)) }

// Puts each strip as high as it will go, with some part straight under the last and `leading`
// pixels below it.
pub fn shelve(strips: [Strip], bounds: Bounds, leading: F64) -> List<Shelf>? {
  aligned(try highest_shelves(strips, bounds, leading, 0.0))
    else Search(strips, bounds, leading).highest(0.0)
}

// Whether the strips have room, though it may be off to the side of one another.
pub fn have_room(strips: [Strip], bounds: Bounds) -> Bool {
  highest_shelves(strips, bounds, 0.0, 0.0) is not none
}

// Lines that overlap in the middle of their shelves stay there. Otherwise they all slide as near
// to one column as they can, and it's none if that isn't near enough.
fn aligned(take shelves: List<Shelf>) -> List<Shelf>? {
  centers = shelves.map(shelf => shelf.middle + shelf.spare / 2.0)
  overlaps = List.filled_by(shelves.size - 1, i => {
    shelves[i].reach + shelves[i + 1].reach - (centers[i] - centers[i + 1]).abs()
  })

  if overlaps.all(pixels => pixels >= sure_overlap) { return shelves }
  for i in 1..shelves.size { shelves[i] = try shelves[i].overlapping(shelves[i - 1]) }
  for i in reverse 1..shelves.size { shelves[i - 1] = try shelves[i - 1].overlapping(shelves[i]) }

  var from = 0.0, to = F64(frame_width)
  for shelf in shelves {
    (from, to) = (max(from, shelf.middle), min(to, shelf.middle + shelf.spare))
  }

  // A shelf is cut at whole pixels, so this leaves it one or two places.
  shelves.map(shelf => {
    middle = ((from + to) / 2.0).clamp(shelf.middle, shelf.middle + shelf.spare)
    shelf.narrowed(Stretch { left: middle - 0.6, right: middle + 0.6 })
      else panic("it's on the shelf")
  })
}

// Puts each strip as high as it will go under `ceiling`. That's quick, and its lines nearly always
// can be aligned.
fn highest_shelves(strips: [Strip], bounds: Bounds, leading: F64, ceiling: F64) -> List<Shelf>? {
  var shelves = List<Shelf>()

  // The highest baseline that's still worth trying for each strip.
  var highest = strips.map(strip => (max(ceiling, F64(bounds.margin)) - strip.top).ceil())
  while shelves.size < strips.size {
    i = shelves.size
    above = copy shelves.last() else {
      shelves.push(try strips[i].highest_shelf(bounds, highest[i], none))
      continue
    }

    touching = above.y + strips[i - 1].bottom - strips[i].top
    shelf = try strips[i].highest_shelf(bounds, max(highest[i], (touching + leading).ceil()), above)
    if bounds.max_hole is some(most) and (shelf.y - touching > most or not shelf.is_under(above)) {
      // This strip can come no closer, so the one above has to come down.
      highest[i - 1] = above.y + max((shelf.y - touching - most).ceil(), 1.0)
      shelves.truncate(i - 1)
    } else {
      shelves.push(shelf)
    }
  }

  shelves
}

// The slow way, for when the highest shelves are off to the side of one another. `options` has each
// strip's shelves from the top down, cut to where the next strip can go under them.
data Search { strips: [Strip], leading: F64, max_hole: F64?, options: List<List<Shelf>> }

fn Search.new(strips: [Strip], bounds: Bounds, leading: F64) -> Search {
  options = strips.map(strip => strip.all_shelves(bounds))
  var search = Search { strips, leading, max_hole: bounds.max_hole, options }
  for i in reverse 1..strips.size {
    search.options[i - 1] = search.options[i - 1].filter_map(shelf => search.useful_part(shelf, i))
  }

  search
}

// The shelves of strip `i` that are at a height to come after this one.
fn Search.after(self, above: Shelf, i: Size) -> [Shelf] {
  touching = above.y + @strips[i - 1].bottom - @strips[i].top
  lower = @options[i][@options[i].partition_point(shelf => shelf.y < touching + @leading)..]
  most = @max_hole else return lower
  lower[..lower.partition_point(shelf => shelf.y - touching <= most)]
}

// It's none if strip `next` can go under no part of the shelf.
fn Search.useful_part(self, shelf: Shelf, next: Size) -> Shelf? {
  var useful = Stretch { left: F64.infinity(), right: -F64.infinity() }
  for below in @after(shelf, next) {
    near = shelf.middles_near(below)
    if near.right < shelf.middle or shelf.middle + shelf.spare < near.left { continue }
    useful = Stretch { left: min(useful.left, near.left), right: max(useful.right, near.right) }
  }

  shelf.narrowed(useful)
}

// The first shelves under `ceiling` that can be aligned.
fn Search.highest(self, ceiling: F64) -> List<Shelf>? {
  for first in @options[0] {
    if ceiling - @strips[0].top <= first.y and @finished([first]) is some(found) { return found }
  }

  none
}

fn Search.finished(self, shelves: [Shelf]) -> List<Shelf>? {
  if shelves.size == @strips.size { return aligned(shelves) }
  above = shelves[shelves.size - 1]
  for shelf in @after(above, shelves.size) {
    next = shelf.overlapping(above) else continue
    if @finished(shelves + [next]) is some(found) { return found }
  }

  none
}

// Of all the heights, the one with the fewest jumps, then the closest lines, and then the nearest
// to the middle of the frame.
pub fn shelve_neatly(strips: [Strip], bounds: Bounds, leading: F64) -> List<Shelf>? {
  var choices = List<List<Shelf>>(), search: Search? = none
  for ceiling in bounds.margin..frame_height by 2 {
    highest = highest_shelves(strips, bounds, leading, F64(ceiling)) else break
    found = aligned(highest)
    if found is none and search is none { search = Search(strips, bounds, leading) }
    choices.push(found else search?.highest(F64(ceiling)) else break)
  }

  last = strips.size - 1
  choices.min_by(shelves => {
    (top, bottom) = (shelves[0].y + strips[0].top, shelves[last].y + strips[last].bottom)
    off_center = (top + bottom - F64(frame_height)).abs()
    (shelves.sum(shelf => shelf.jumps), shelves[last].y - shelves[0].y, off_center)
  })
}

fn Strip.highest_shelf(self, bounds: Bounds, from: F64, above: Shelf?) -> Shelf? {
  if @length > F64(frame_width) { return none }
  var y = from
  while y + @bottom <= F64(frame_height - bounds.margin) {
    best = @shelves_at(bounds, y).min_by(shelf => {
      (shelf.jumps, above is some(it) and not shelf.is_under(it), -shelf.spare)
    })

    if best is not none { return best }
    y += 1.0
  }

  none
}

// From the top down, and at each height the best first.
fn Strip.all_shelves(self, bounds: Bounds) -> List<Shelf> {
  var shelves = List<Shelf>(), y = (F64(bounds.margin) - @top).ceil()
  while y + @bottom <= F64(frame_height - bounds.margin) {
    var level = @shelves_at(bounds, y)
    level.sort_with((a, b) => (a.jumps, -a.spare) < (b.jumps, -b.spare))
    shelves.extend(level)
    y += 1.0
  }

  shelves
}

fn Strip.shelves_at(self, bounds: Bounds, y: F64) -> List<Shelf> {
  open = open_stretches(bounds, y + @top, y + @bottom)
  List.filled_by(open.size, i => @shelf_from(open[i..], y)).filter_map(shelf => shelf)
}

// Starts the strip in the first of these stretches, and jumps to the later ones as it has to.
fn Strip.shelf_from(self, open: [Stretch], y: F64) -> Shelf? {
  left = max((open[0].left - @pieces[0].left).ceil(), 0.0)
  var shift = left, jumps = 0, room_before_jump = 0.0
  for i, piece in @pieces {
    while shift + piece.right > open[jumps].right {
      jumps += 1
      if i == 0 or jumps == open.size { return none }
      shift = max(shift, (open[jumps].left - piece.left + @stride).ceil())
    }

    if jumps == 0 { room_before_jump = open[0].right - (left + piece.right) }
  }

  last = @pieces[@pieces.size - 1]
  latest = min((open[jumps].right - last.right).floor(), F64(frame_width) - @length)
  if latest < shift { return none }

  // On each side of a jump, the fit moves the words to within a stride or two of their room's
  // middle.
  (start, end) = if jumps == 0 {
    (left + @pieces[0].left, left + last.right)
  } else {
    (
      left + @pieces[0].left + room_before_jump / 2.0 + @stride,
      (shift + latest) / 2.0 + last.right - 2.0 * @stride,
    )
  }

  Shelf {
    y,
    left,
    right: latest + @length,
    spare: if jumps == 0 { latest - left } else { 0.0 },
    jumps,
    middle: (start + end) / 2.0,
    reach: (end - start) / 2.0 - leeway,
  }
}

// The parts of a band across the frame that no area or margin reaches into, from left to right.
fn open_stretches(bounds: Bounds, top: F64, bottom: F64) -> List<Stretch> {
  var covered = bounds.areas.filter_map(area => covered_by(area, top, bottom))
  covered.push(Stretch { left: F64(frame_width - bounds.margin), right: F64(frame_width) })
  covered.sort_with((a, b) => a.left < b.left)
  var open = List<Stretch>(), left = F64(bounds.margin)
  for stretch in covered {
    if left < stretch.left { open.push(Stretch { left, right: stretch.left }) }
    left = max(left, stretch.right)
  }

  open
}

fn covered_by(area: Area, top: F64, bottom: F64) -> Stretch? {
  center = area.center()
  radii = Point { x: F64(area.width()), y: F64(area.height()) }
    * if area.kind == :oval { oval_reach / 2.0 } else { 0.5 }

  // How far the band is from the area's middle, as a share of the way to its top or bottom.
  away = (center.y.clamp(top, bottom) - center.y).abs() / radii.y
  if away > 1.0 { return none }
  reach = if area.kind == :oval { radii.x * (1.0 - away * away).sqrt() } else { radii.x }
  Stretch { left: center.x - reach, right: center.x + reach }
}
