// A place where a line's strip has room, and how lines are slid under one another in theirs.
import ./area { Pixel, frame_width }
import ./design { Route }
import ./point { Point }
import ./strip { Bounds, Stretch, Strip, open_stretches }

// The pixels at each end of a strip that its letters may not reach, once it's on whole pixels.
const leeway = 2.0

// The fit centers a line in steps, so lines that overlap by fewer pixels than this might not.
const sure_overlap = 25.0

// A place for a strip on the baseline `y`. It needs all but `spare` of the way from `left` to
// `right`. If it starts at `left`, its letters span `reach` pixels on each side of `middle`.
pub data Shelf { y: F64, left: F64, right: F64, spare: F64, jumps: Int, middle: F64, reach: F64 }

pub fn Shelf.whole_path(self) -> Route { @path(0.0) }

// A line on this path can hardly grow out of its strip, unless it jumps.
pub fn Shelf.tight_path(self) -> Route { @path(@spare) }

fn Shelf.path(self, trimmed: F64) -> Route {
  ends = [@left + (trimmed / 2.0).floor(), @right - (trimmed / 2.0).ceil()]
  ends.map(x => Pixel.nearest(Point { x, y: @y }))
}

pub fn Shelf.is_under(self, above: Shelf) -> Bool { @left < above.right and above.left < @right }

// The part of the shelf on which the line's middle is in this stretch.
pub fn Shelf.narrowed(self, middles: Stretch) -> Shelf? {
  first = max((middles.left - @middle).ceil(), 0.0)
  last = min((middles.right - @middle).floor(), @spare)
  if last < first { return none }
  Shelf {
    ..self,
    left: @left + first,
    right: @right - (@spare - last),
    spare: last - first,
    middle: @middle + first,
  }
}

// Where the line's middle has to be for its span to overlap that of a line on the other shelf.
pub fn Shelf.middles_near(self, other: Shelf) -> Stretch {
  apart = @reach + other.reach
  Stretch { left: other.middle - apart, right: other.middle + other.spare + apart }
}

pub fn Shelf.overlapping(self, other: Shelf) -> Shelf? { @narrowed(@middles_near(other)) }

// Every shelf that the strip has on one baseline, from left to right.
pub fn shelves_at(strip: Strip, bounds: Bounds, y: F64) -> List<Shelf> {
  open = open_stretches(bounds, y + strip.top, y + strip.bottom)
  List.filled_by(open.size, i => shelf_from(strip, open[i..], y)).filter_map(shelf => shelf)
}

// Starts the strip in the first of these stretches, and jumps to the later ones as it has to.
fn shelf_from(strip: Strip, open: [Stretch], y: F64) -> Shelf? {
  left = max((open[0].left - strip.pieces[0].left).ceil(), 0.0)
  var shift = left, jumps = 0, room_before_jump = 0.0
  for i, piece in strip.pieces {
    while shift + piece.right > open[jumps].right {
      jumps += 1
      if i == 0 or jumps == open.size { return none }
      shift = max(shift, (open[jumps].left - piece.left + strip.stride).ceil())
    }

    if jumps == 0 { room_before_jump = open[0].right - (left + piece.right) }
  }

  last = strip.pieces[strip.pieces.size - 1]
  latest = min((open[jumps].right - last.right).floor(), F64(frame_width) - strip.length)
  if latest < shift { return none }

  // On each side of a jump, the fit moves the words to within a stride or two of their room's
  // middle.
  (start, end) = if jumps == 0 {
    (left + strip.pieces[0].left, left + last.right)
  } else {
    (
      left + strip.pieces[0].left + room_before_jump / 2.0 + strip.stride,
      (shift + latest) / 2.0 + last.right - 2.0 * strip.stride,
    )
  }

  Shelf {
    y,
    left,
    right: latest + strip.length,
    spare: if jumps == 0 { latest - left } else { 0.0 },
    jumps,
    middle: (start + end) / 2.0,
    reach: (end - start) / 2.0 - leeway,
  }
}

// Lines that overlap in the middle of their shelves stay there. Otherwise they all slide as near
// to one column as they can, and it's none if that isn't near enough.
pub fn aligned(take shelves: List<Shelf>) -> List<Shelf>? {
  centers = shelves.map(shelf => shelf.middle + shelf.spare / 2.0)
  overlaps = List.filled_by(shelves.size - 1, i => {
    shelves[i].reach + shelves[i + 1].reach - (centers[i] - centers[i + 1]).abs()
  })

  if overlaps.all(pixels => pixels >= sure_overlap) { return shelves }
  for i in 1..shelves.size { shelves[i] = try shelves[i].overlapping(shelves[i - 1]) }
  for i in reverse 1..shelves.size { shelves[i - 1] = try shelves[i - 1].overlapping(shelves[i]) }

  var from = 0.0, to = F64(frame_width)
  for shelf in shelves {
    (from, to) = (max(from, shelf.middle), min(to, shelf.middle + shelf.spare))
  }

  // A shelf is cut at whole pixels, so this leaves it one or two places.
  shelves.map(shelf => {
    middle = ((from + to) / 2.0).clamp(shelf.middle, shelf.middle + shelf.spare)
    shelf.narrowed(Stretch { left: middle - 0.6, right: middle + 0.6 })
      else panic("it's on the shelf")
  })
}
