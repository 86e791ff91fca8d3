// Adding and removing the lines of a headline.
import ./area { Pixel, X, Y }
import ./curve { Curve }
import ./design { Design, Line, Route, max_lines }
import ./point { Point }

// In pixels: how far a new path would best be from the others, to be easy to grab and leave room
// for letters, and how far under the last line.
const elbow_room = 90.0
const usual_drop = 160

// Does nothing if there are as many lines as there can be.
pub fn add_line(edit design: Design) {
  if design.lines.size >= max_lines { return }
  added = Line { ..design.lines[design.lines.size - 1], text: "", path: free_path(design) }
  design.lines.push(added)
}

// An only line stays.
pub fn remove_line(edit design: Design, line: Size) {
  if design.lines.size > 1 {
    design.lines = design.lines[..line] + design.lines[line + 1..]
  }
}

// A level path that's away from the others. If it can be, it's out of the areas too, and under the
// last line.
fn free_path(design: Design) -> Route {
  last = design.lines[design.lines.size - 1].path
  by_x = last.sorted_by(pixel => pixel.x)
  (left, right) = (by_x[0].x, by_x[by_x.size - 1].x)
  lowest = last.map(pixel => pixel.y).max() else panic("a path has points")
  taken = design.lines.flat_map(line => spots_on(line.path))

  var choices = List<Route>()
  for y in 60..=700 by 20 {
    if right - left >= 300 { choices.push(level_path(left, right, y)) }
    choices.push(level_path(40, 1240, y))
  }

  choices.min_by(path => {
    spots = spots_on(path)
    crowded = spots.count(spot => taken.any(other => (other - spot).length() < elbow_room))
    blocked = spots.count(spot => is_in_an_area_rectangle(design, Pixel.nearest(spot)))
    (crowded * 100 / spots.size, 2 * blocked > spots.size, (path[0].y - lowest - usual_drop).abs())
  }) else panic("there are choices")
}

pub fn level_path(left: X, right: X, y: Y) -> Route {
  [Pixel { x: left, y }, Pixel { x: right, y }]
}

// Points all along a path, no more than 20 pixels apart.
fn spots_on(path: Route) -> List<Point> {
  curve = Curve.through(path.map(pixel => pixel.point()))
  steps = (curve.length() / 20.0).floor().to_int() else panic("a path has a length")
  List.filled_by(steps + 2, i => curve.at(curve.length() * F64(i) / F64(steps + 1)).position)
}

fn is_in_an_area_rectangle(design: Design, pixel: Pixel) -> Bool {
  design.areas.any(
    area => area.left <= pixel.x <= area.right and area.top <= pixel.y <= area.bottom
  )
}
