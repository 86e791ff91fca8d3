// What dragging, nudging and removing the things on the stage does to a design.
import ./area { Area, Kind, Pixel, frame_height, frame_width, min_side }
import ./curve { pieces_through }
import ./design { Design, Line, Route, max_areas }
import ./point { Point }

// Something that can be picked up. A midpoint is halfway from point i to the next, and becomes a
// new point when it's moved. An area's corners are numbered clockwise from the top left.
pub type Handle =
  | path(line: Size)
  | point(line: Size, which: Size)
  | midpoint(line: Size, which: Size)
  | area(Size)
  | corner(area: Size, which: Size)

// The line whose path it's part of.
pub fn Handle.line(self) -> Size? {
  if self is :path(line) | :point(line, _) | :midpoint(line, _) { line } else { none }
}

// A step in whole pixels.
pub data Step { x: Int, y: Int } where -10_000 <= x <= 10_000 and -10_000 <= y <= 10_000

pub fn Step.between(from: Point, to: Point) -> Step {
  Step {
    x: (to.x - from.x).round().to_int_clamped(-10_000, 10_000),
    y: (to.y - from.y).round().to_int_clamped(-10_000, 10_000),
  }
}

// Whatever is moved stops at the frame's edge, so it can always be picked up again.
pub fn move(edit design: Design, handle: Handle, step: Step) {
  match handle {
    :path(line) => design.lines[line].path = moved_path(design.lines[line].path, step)
    :point(line, i) => design.lines[line].path[i] = moved_pixel(design.lines[line].path[i], step)
    :midpoint(line, i) => {
      added = moved_pixel(midpoints(design.lines[line])[i], step)
      edit path = design.lines[line].path
      path = Route.of(path[..i + 1] + [added] + path[i + 1..]) else return
    }
    :area(i) => design.areas[i] = moved_area(design.areas[i], step)
    :corner(i, which) => design.areas[i] = resized_area(design.areas[i], which, step)
  }
}

// What's selected once a handle has been moved.
pub fn selection_after(handle: Handle) -> Handle {
  if handle is :midpoint(line, i) { :point(line, i + 1) } else { handle }
}

pub fn midpoints(line: Line) -> List<Pixel> {
  pieces_through(line.points()).map(piece => Pixel.nearest(piece.at(0.5)))
}

fn moved_pixel(pixel: Pixel, step: Step) -> Pixel {
  Pixel {
    x: (pixel.x + step.x).clamp(0, frame_width),
    y: (pixel.y + step.y).clamp(0, frame_height),
  }
}

// The whole path stops as soon as one point meets an edge, so it keeps its shape.
fn moved_path(path: Route, step: Step) -> Route {
  var x = step.x, y = step.y
  for pixel in path {
    x = x.clamp(-pixel.x, frame_width - pixel.x)
    y = y.clamp(-pixel.y, frame_height - pixel.y)
  }

  path.map(pixel => Pixel { x: pixel.x + x, y: pixel.y + y })
}

fn moved_area(area: Area, step: Step) -> Area {
  claim result.width() == area.width() and result.height() == area.height()

  x = step.x.clamp(-area.left, frame_width - area.right)
  y = step.y.clamp(-area.top, frame_height - area.bottom)
  Area {
    ..area,
    left: area.left + x,
    top: area.top + y,
    right: area.right + x,
    bottom: area.bottom + y,
  }
}

fn resized_area(area: Area, corner: Size, step: Step) -> Area {
  to = moved_pixel(area.corners()[corner], step)
  (is_left, is_top) = (corner is 0 | 3, corner is 0 | 1)
  Area {
    kind: area.kind,
    left: if is_left { min(to.x, area.right - min_side) } else { area.left },
    top: if is_top { min(to.y, area.bottom - min_side) } else { area.top },
    right: if is_left { area.right } else { max(to.x, area.left + min_side) },
    bottom: if is_top { area.bottom } else { max(to.y, area.top + min_side) },
  }
}

// Does nothing if there are as many areas as there can be.
pub fn add_area(edit design: Design, kind: Kind) {
  if design.areas.size >= max_areas { return }

  // One that landed exactly on another would look as if nothing had happened.
  var area = first_place(kind)
  for _ in 0..max_areas {
    if design.areas.has(area) { area = moved_area(area, Step { x: -30, y: -15 }) }
  }

  design.areas.push(area)
}

table first_place(kind: Kind) -> Area {
  :oval  => Area { kind: :oval, left: 490, top: 300, right: 790, bottom: 660 }
  :box   => Area { kind: :box, left: 490, top: 400, right: 790, bottom: 660 }
  :badge => Area { kind: :badge, left: 1104, top: 632, right: 1264, bottom: 704 }
}

// A path needs two points.
pub fn can_remove(design: Design, handle: Handle) -> Bool {
  match handle {
    :point(line, _) => design.lines[line].path.size > 2
    :area(_) | :corner(_, _) => true
    :path(_) | :midpoint(_, _) => false
  }
}

pub fn remove(edit design: Design, handle: Handle) {
  if not can_remove(design, handle) { return }
  match handle {
    :point(line, i) => {
      edit path = design.lines[line].path
      path = path[..i] + path[i + 1..]
    }
    :area(i) | :corner(i, _) => design.areas = design.areas[..i] + design.areas[i + 1..]
    :path(_) | :midpoint(_, _) => {}
  }
}
