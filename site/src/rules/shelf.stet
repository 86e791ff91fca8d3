// A place where a line's strip has room, and how lines are slid under one another in theirs.
import ./area { Pixel, frame_width }
import ./design { Route }
import ./point { Point }
import ./strip { Bounds, Stretch, Strip, open_stretches }

// The pixels at each end of a strip that its letters may not reach, once it's on whole pixels.
const leeway = 2.0

// The fit centers a line in steps, so lines that overlap by fewer pixels than this might not.
const sure_overlap = 25.0

// A place for a strip on the baseline `y`. The middle of its letters is at `middle`, and can slide
// right by as many as `spare` whole pixels. The last three are measured from that middle, and slide
// with it.
pub data Shelf {
  y: F64,
  middle: F64,
  spare: F64,
  jumps: Int,
  reach: F64,        // How far the letters are sure to go on each side.
  path_before: F64,  // How far the path that they need goes to the left,
  path_after: F64,   // and to the right.
}

pub fn Shelf.whole_path(self) -> Route { @path(0.0) }

// A line on this path can hardly grow out of its strip, unless it jumps.
pub fn Shelf.tight_path(self) -> Route { @path(@spare) }

fn Shelf.path(self, trimmed: F64) -> Route {
  room = @room()
  ends = [room.left + (trimmed / 2.0).floor(), room.right - (trimmed / 2.0).ceil()]
  ends.map(x => Pixel.nearest(Point { x, y: @y }))
}

// All that the line's path could cover as it slides. Its ends are on whole pixels.
pub fn Shelf.room(self) -> Stretch {
  Stretch {
    left: (@middle - @path_before).round(),
    right: (@middle + @spare + @path_after).round(),
  }
}

// Where the line's middle has to be for its letters to overlap those on the other shelf, from side
// to side.
pub fn Shelf.middles_to_overlap(self, other: Shelf) -> Stretch {
  apart = @reach + other.reach
  Stretch { left: other.middle - apart, right: other.middle + other.spare + apart }
}

// The part of the shelf on which the line's middle is in this stretch.
pub fn Shelf.narrowed(self, middles: Stretch) -> Shelf? {
  first = max((middles.left - @middle).ceil(), 0.0)
  last = min((middles.right - @middle).floor(), @spare)
  if last < first { return none }
  Shelf { ..self, middle: @middle + first, spare: last - first }
}

pub fn Shelf.narrowed_to_overlap(self, other: Shelf) -> Shelf? {
  @narrowed(@middles_to_overlap(other))
}

// Every shelf that the strip has on one baseline, from left to right.
pub fn shelves_at(strip: Strip, bounds: Bounds, y: F64) -> List<Shelf> {
  open = open_stretches(bounds, y + strip.top, y + strip.bottom)
  var shelves = List<Shelf>()
  for i in 0..open.size { shelves.push(shelf_from(strip, open[i..], y) else continue) }
  shelves
}

// Starts the strip in the first of these stretches, and jumps to the later ones as it has to.
fn shelf_from(strip: Strip, open: [Stretch], y: F64) -> Shelf? {
  left = max((open[0].left - strip.pieces[0].left).ceil(), 0.0)
  var shift = left, jumps = 0, room_before_jump = 0.0
  for i, piece in strip.pieces {
    while shift + piece.right > open[jumps].right {
      jumps += 1
      if i == 0 or jumps == open.size { return none }
      shift = max(shift, (open[jumps].left - piece.left + strip.stride).ceil())
    }

    if jumps == 0 { room_before_jump = open[0].right - (left + piece.right) }
  }

  last = strip.pieces[strip.pieces.size - 1]
  latest = min((open[jumps].right - last.right).floor(), F64(frame_width) - strip.length)
  if latest < shift { return none }

  // On each side of a jump, the fit moves the words to within a stride or two of their room's
  // middle.
  (start, end) = if jumps == 0 {
    (left + strip.pieces[0].left, left + last.right)
  } else {
    (
      left + strip.pieces[0].left + room_before_jump / 2.0 + strip.stride,
      (shift + latest) / 2.0 + last.right - 2.0 * strip.stride,
    )
  }

  middle = (start + end) / 2.0
  Shelf {
    y,
    middle,
    spare: if jumps == 0 { latest - left } else { 0.0 },
    jumps,
    reach: (end - start) / 2.0 - leeway,
    path_before: middle - left,
    path_after: (if jumps == 0 { left } else { latest }) + strip.length - middle,
  }
}

// Lines that overlap in the middle of their shelves stay there. Otherwise they all slide as near
// to one column as they can, and it's none if that isn't near enough.
pub fn aligned(take shelves: List<Shelf>) -> List<Shelf>? {
  centers = shelves.map(shelf => shelf.middle + shelf.spare / 2.0)
  overlaps = List.filled_by(shelves.size - 1, i => {
    shelves[i].reach + shelves[i + 1].reach - (centers[i] - centers[i + 1]).abs()
  })

  if overlaps.all(pixels => pixels >= sure_overlap) { return shelves }
  for i in 1..shelves.size {
    shelves[i] = try shelves[i].narrowed_to_overlap(shelves[i - 1])
  }

  for i in reverse 1..shelves.size {
    shelves[i - 1] = try shelves[i - 1].narrowed_to_overlap(shelves[i])
  }

  var from = 0.0, to = F64(frame_width)
  for shelf in shelves {
    (from, to) = (max(from, shelf.middle), min(to, shelf.middle + shelf.spare))
  }

  // A shelf is cut at whole pixels, so this leaves it one or two places.
  shelves.map(shelf => {
    middle = ((from + to) / 2.0).clamp(shelf.middle, shelf.middle + shelf.spare)
    shelf.narrowed(Stretch { left: middle - 0.6, right: middle + 0.6 })
      else panic("it's on the shelf")
  })
}
