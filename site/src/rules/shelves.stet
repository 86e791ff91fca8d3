// Finds level paths for lines, each under the one before, in the room that the areas leave. It
// takes a line for a row of rectangles, which is far quicker than setting its letters.
import ./area { Area, Pixel, frame_height, frame_width }
import ./design { Route }
import ./letter { Brief }
import ./point { Point }
import ./spacing { Setter, word_step }

// Shapes that touch aren't apart, so this many pixels are kept between them.
const hair = 0.05

// The shape that an oval blocks reaches this much further from its middle than the oval does.
const oval_reach = 1.006

// Where shelves may go: off the areas, and `margin` pixels or more from the frame's edges. With a
// `max_hole`, each line has to be under the one before, with no more pixels than that between them.
pub data Bounds { areas: List<Area>, margin: Size = 0, max_hole: F64? = none }

data Stretch { left: F64, right: F64 }

// The room that a line takes at one size, in pixels from the start of a level path. It can jump
// over an area between two of its pieces, but may land as much as a stride beyond it.
pub type Strip { top: F64, bottom: F64, length: F64, pieces: List<Stretch>, stride: F64 }
  where pieces.size > 0

pub fn Strip.new(brief: Brief, size: Size) -> Strip {
  (setter, shadow) = (Setter(brief, size), brief.shadow_offset(size))
  var top = 0.0, bottom = 0.0, along = 0.0, pieces = List<Stretch>()
  for span in setter.unbroken_spans() {
    var boxes = List<Stretch>()
    for i in span.start..span.end {
      along += setter.gaps[i]
      extent = brief.extent(brief.headline.glyphs[i], size) else continue
      (top, bottom) = (min(top, extent.top), max(bottom, extent.bottom + shadow))
      boxes.push(Stretch { left: along + extent.left, right: along + extent.right + shadow })
    }

    // The spare pixel is for the slightly smaller sizes that the fit tries on its way to this one.
    pieces.push(Stretch { left: boxes[0].left - 1.0, right: boxes[boxes.size - 1].right + hair })
  }

  length = (setter.length_from(0) + hair).ceil()
  Strip { top: top - hair, bottom: bottom + hair, length, pieces, stride: word_step * F64(size) }
}

// A place for a strip on the baseline `y`. It needs all but `spare` of the way from `left` to
// `right`.
pub data Shelf { y: F64, left: F64, right: F64, spare: F64, jumps: Int = 0 }

pub fn Shelf.whole_path(self) -> Route { @path(0.0) }

// A line on this path can hardly grow out of its strip, unless it jumps.
pub fn Shelf.tight_path(self) -> Route { @path(@spare) }

fn Shelf.path(self, trimmed: F64) -> Route {
  ends = [@left + (trimmed / 2.0).floor(), @right - (trimmed / 2.0).ceil()]
  ends.map(x => Pixel.nearest(Point { x, y: @y }))
}

fn Shelf.is_under(self, above: Shelf) -> Bool { @left < above.right and above.left < @right }

// Puts each strip as high as it will go, under `ceiling` and `leading` pixels under the last.
pub fn shelve(strips: [Strip], bounds: Bounds, leading: F64, ceiling: F64 = 0.0) -> List<Shelf>? {
  var shelves = List<Shelf>()

  // The highest baseline that's still worth trying for each strip.
  var highest = strips.map(strip => (max(ceiling, F64(bounds.margin)) - strip.top).ceil())
  while shelves.size < strips.size {
    i = shelves.size
    above = copy shelves.last() else {
      shelves.push(try strips[i].highest_shelf(bounds, highest[i], none))
      continue
    }

    touching = above.y + strips[i - 1].bottom - strips[i].top
    shelf = try strips[i].highest_shelf(bounds, max(highest[i], (touching + leading).ceil()), above)
    if bounds.max_hole is some(most) and (shelf.y - touching > most or not shelf.is_under(above)) {
      // This strip can come no closer, so the one above has to come down.
      highest[i - 1] = above.y + max((shelf.y - touching - most).ceil(), 1.0)
      shelves.truncate(i - 1)
    } else {
      shelves.push(shelf)
    }
  }

  shelves
}

// Of all the heights, the one with the fewest jumps, then the closest lines, and then the nearest
// to the middle of the frame.
pub fn shelve_neatly(strips: [Strip], bounds: Bounds, leading: F64) -> List<Shelf>? {
  var choices = List<List<Shelf>>()
  for ceiling in bounds.margin..frame_height by 2 {
    choices.push(shelve(strips, bounds, leading, ceiling: F64(ceiling)) else break)
  }

  last = strips.size - 1
  choices.min_by(shelves => {
    (top, bottom) = (shelves[0].y + strips[0].top, shelves[last].y + strips[last].bottom)
    off_center = (top + bottom - F64(frame_height)).abs()
    (shelves.sum(shelf => shelf.jumps), shelves[last].y - shelves[0].y, off_center)
  })
}

fn Strip.highest_shelf(self, bounds: Bounds, from: F64, above: Shelf?) -> Shelf? {
  if @length > F64(frame_width) { return none }
  var y = from
  while y + @bottom <= F64(frame_height - bounds.margin) {
    open = open_stretches(bounds, y + @top, y + @bottom)
    shelves = List.filled_by(open.size, i => @shelf_from(open[i..], y)).filter_map(shelf => shelf)
    best = shelves.min_by(shelf => {
      (shelf.jumps, above is some(it) and not shelf.is_under(it), -shelf.spare)
    })

    if best is not none { return best }
    y += 1.0
  }

  none
}

// Starts the strip in the first of these stretches, and jumps to the later ones as it has to.
fn Strip.shelf_from(self, open: [Stretch], y: F64) -> Shelf? {
  left = max((open[0].left - @pieces[0].left).ceil(), 0.0)
  var shift = left, jumps = 0
  for i, piece in @pieces {
    while shift + piece.right > open[jumps].right {
      jumps += 1
      if i == 0 or jumps == open.size { return none }
      shift = max(shift, (open[jumps].left - piece.left + @stride).ceil())
    }
  }

  latest =
    min((open[jumps].right - @pieces[@pieces.size - 1].right).floor(), F64(frame_width) - @length)
  if latest < shift { return none }
  Shelf {
    y,
    left,
    right: latest + @length,
    spare: if jumps == 0 { latest - left } else { 0.0 },
    jumps,
  }
}

// The parts of a band across the frame that no area or margin reaches into, from left to right.
fn open_stretches(bounds: Bounds, top: F64, bottom: F64) -> List<Stretch> {
  var covered = bounds.areas.filter_map(area => covered_by(area, top, bottom))
  covered.push(Stretch { left: F64(frame_width - bounds.margin), right: F64(frame_width) })
  covered.sort_with((a, b) => a.left < b.left)
  var open = List<Stretch>(), left = F64(bounds.margin)
  for stretch in covered {
    if left < stretch.left { open.push(Stretch { left, right: stretch.left }) }
    left = max(left, stretch.right)
  }

  open
}

fn covered_by(area: Area, top: F64, bottom: F64) -> Stretch? {
  center = area.center()
  radii = Point { x: F64(area.width()), y: F64(area.height()) }
    * if area.kind == :oval { oval_reach / 2.0 } else { 0.5 }

  // How far the band is from the area's middle, as a share of the way to its top or bottom.
  away = (center.y.clamp(top, bottom) - center.y).abs() / radii.y
  if away > 1.0 { return none }
  reach = if area.kind == :oval { radii.x * (1.0 - away * away).sqrt() } else { radii.x }
  Stretch { left: center.x - reach, right: center.x + reach }
}
