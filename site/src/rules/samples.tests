// A font and some paths for which it's easy to work out answers.
import ./area { Area, Kind, Pixel, X, Y, frame_height, frame_width, min_side }
import ./curve { Curve }
import ./design { Design, Line, Lines }
import ./headline { Headline, Ink, Metrics, characters }
import ./letter { Brief }
import ./point { Point }
import ./shape { Shape }

// Every letter is a block 0.5 em wide and 0.7 em high, which takes 0.6 em of the line. A W is
// wider, a j hangs down and to the left, and a space takes 0.3 em. The font has left Ø empty.
// A soft hyphen takes no room.
pub fn block_metrics(character: Str) -> Metrics {
  match character {
    " " | "\u{a0}" | "\u{2007}" | "\u{202f}" | "Ø" => Metrics { advance: 0.3, ink: none }
    "\u{ad}" => Metrics { advance: 0.0, ink: none }
    "W" => Metrics { advance: 1.0, ink: Ink { left: -0.5, top: -0.7, right: 0.5, bottom: 0.0 } }
    "j" => Metrics { advance: 0.3, ink: Ink { left: -0.3, top: -0.7, right: 0.1, bottom: 0.2 } }
    else => Metrics { advance: 0.6, ink: Ink { left: -0.25, top: -0.7, right: 0.25, bottom: 0.0 } }
  }
}

pub fn block_headline(text: Str) -> Headline {
  measured = Map.of(characters(text), character => (character, block_metrics(character)))
  Headline.of(text, measured) else panic("every character was measured")
}

pub fn brief_along(points: [(F64, F64)], text: Str) -> Brief {
  Brief {
    headline: block_headline(text),
    curve: Curve.through(points.map(((x, y)) => Point { x, y })),
  }
}

// The text on a level line, which runs from x = 100 to x = 1100.
pub fn level_brief(text: Str) -> Brief { brief_along([(100.0, 400.0), (1100.0, 400.0)], text) }

// The area that has these as opposite corners, grown if need be to the smallest that's allowed.
pub fn area_between(kind: Kind, a: Pixel, b: Pixel) -> Area {
  left = min(min(a.x, b.x), frame_width - min_side)
  top = min(min(a.y, b.y), frame_height - min_side)
  right = max(max(a.x, b.x), left + min_side)
  bottom = max(max(a.y, b.y), top + min_side)
  Area { kind, left, top, right, bottom }
}

test "an area can be drawn from any corner, and is never too small to grab" {
  expect area_between(:box, Pixel { x: 300, y: 50 }, Pixel { x: 100, y: 200 })
    == Area { kind: :box, left: 100, top: 50, right: 300, bottom: 200 }
  expect area_between(:box, Pixel { x: 1280, y: 720 }, Pixel { x: 1280, y: 720 })
    == Area { kind: :box, left: 1256, top: 696, right: 1280, bottom: 720 }
}

pub fn blocked_box(left: X, top: Y, right: X, bottom: Y) -> Shape {
  Area { kind: :box, left, top, right, bottom }.shape()
}

pub fn at(x: X, y: Y) -> Pixel { Pixel { x, y } }

pub fn level_line(text: Str, from: X, to: X, y: Y) -> Line {
  Line { text, path: [Pixel { x: from, y }, Pixel { x: to, y }] }
}

pub fn design_of(lines: Lines) -> Design { Design { lines, areas: [] } }

pub fn block_briefs(design: Design) -> List<Brief> {
  design.lines.map(line => design.brief(line, block_headline(line.text)))
}
