// Ways to get a whole new path: ready-made, or wrapped round the subject.
import ./area { Area, Pixel, frame_height, frame_width }
import ./arrangement { together }
import ./design { Design, Line, Route }
import ./fit { fit, min_size, opened_by }
import ./layout { Layout }
import ./letter { Brief, Letter }
import ./point { Point }

pub table Preset | label: Str {
  arch           | "Arch"
  smile          | "Smile"
  wave           | "Wave"
  climb          | "Climb"
  straight       | "Straight"
}

pub fn Preset.path(self) -> Route {
  match self {
    :arch => [at(190, 640), at(640, 170), at(1090, 640)]
    :smile => [at(60, 330), at(640, 600), at(1220, 330)]
    :wave => [at(40, 290), at(330, 170), at(640, 200), at(950, 270), at(1240, 170)]
    :climb => [at(50, 660), at(420, 250), at(1230, 150)]
    :straight => [at(40, 180), at(1240, 180)]
  }
}

fn at(x: area.X, y: area.Y) -> Pixel { Pixel { x, y } }

// The subject is taken to be the largest area that isn't a badge.
pub fn subject_of(design: Design) -> Area? {
  design.areas.filter(area => area.kind != :badge).max_by(area => area.width() * area.height())
}

// An arc beside the subject doesn't wrap it, so its score counts for only this much.
const beside_weight = 0.75

// Tries many arcs round the subject and beside it, and returns the one on which a line reads best.
// It takes one that disturbs the other lines only if there's no other.
pub fn around_subject(design: Design, briefs: [Brief], line: Size) -> Route? {
  subject = try subject_of(design)
  arcs = arcs_around(subject).map(path => (path, 1.0))
    + arcs_beside(subject).map(path => (path, beside_weight))
  headline = briefs[line].headline
  ems = headline.glyphs.sum(glyph => glyph.metrics.advance)
  var alone =
    List.filled_by(briefs.size, i => if i == line { none } else { fit(briefs[i]).layout() })
  others = together(alone)
  taken = letters_except(line, others?.layouts else alone)

  var best: Route? = none, best_score = 0.0, is_best_gentle = false
  for (path, weight) in arcs {
    brief = design.brief(Line { ..design.lines[line], path }, copy headline)
    to_beat = if is_best_gentle { best_score } else { 0.0 }

    // A score is never more than the size, so a short arc needn't be tried.
    if weight * brief.curve.length() < to_beat * ems { continue }
    var reached = weight * score(fit(brief.avoiding(taken)).layout() else continue)
    var is_gentle = true
    if reached <= to_beat { continue }

    // Once the line is on this arc, the others may have to share their room with it.
    if others is not none and not taken.is_empty() {
      alone[line] = fit(brief).layout()
      shared = together(alone)?.layouts else continue
      reached = weight * score(shared[line] else continue)
      is_gentle = letters_except(line, shared) == taken
    }

    if reached > to_beat and (is_gentle or (not is_best_gentle and reached > best_score)) {
      (best, best_score, is_best_gentle) = (path, reached, is_gentle)
    }
  }

  best
}

fn letters_except(line: Size, layouts: [Layout?]) -> List<Letter> {
  (layouts[..line] + layouts[line + 1..]).flat_map(layout => layout?.letters else [])
}

// The size, less a third for letters that lie on their sides. A letter that's upside down spoils
// it, and so does a jump.
fn score(layout: Layout) -> F64 {
  var angles = List<F64>()
  for i, glyph in layout.brief.headline.glyphs {
    if glyph.is_seen() { angles.push(layout.letters[i].angle) }
  }

  if angles.any(angle => angle.abs() > 100.0) { return 0.0 }
  if opened_by(layout).any(pixels => pixels > F64(layout.size) / 2.0) { return 0.0 }
  uprightness = angles.sum(angle => Point.toward(angle).x) / F64(angles.size)
  F64(layout.size) * (2.0 + uprightness) / 3.0
}

// The arcs that are tried: how far out from the subject they are, across and down, which way their
// middle lies from it, and how many degrees they cover.
const margins = [(30.0, 30.0), (180.0, 40.0), (330.0, 50.0), (130.0, 130.0), (400.0, 150.0)]
const middles = [-90.0, -120.0, -60.0, -150.0, -30.0, 90.0, 130.0, 50.0]
const sweeps = [215.0, 170.0, 120.0, 70.0]

fn arcs_around(subject: Area) -> List<Route> {
  // A box's corners stick out of the oval that fits inside it.
  stretch = if subject.kind == :oval { 0.5 } else { 0.71 }
  radii = Point { x: F64(subject.width()), y: F64(subject.height()) } * stretch
  var arcs = List<Route>()
  for (x, y) in margins {
    for middle in middles {
      for sweep in sweeps {
        if arc(subject.center(), radii + Point { x, y }, middle, sweep) is some(path) {
          arcs.push(path)
        }
      }
    }
  }

  arcs
}

// Part of an oval, running left to right so that the letters aren't upside down. The angles are in
// degrees. It's none if it leaves the frame.
fn arc(center: Point, radii: Point, middle: F64, sweep: F64) -> Route? {
  var path = List<Pixel>()
  for quarter in -2..=2 {
    direction = Point.toward(middle - middle.sign() * sweep * F64(quarter) / 4.0)
    point = center + Point { x: direction.x * radii.x, y: direction.y * radii.y }
    if (Pixel.nearest(point).point() - point).length() > 1.0 { return none }
    path.push(Pixel.nearest(point))
  }

  Route.of(path)
}

// The heights at which an arc beside the subject meets it, and how much lower it is at the frame's
// edge. The first wins a tie.
const heights = [380.0, 300.0, 460.0, 220.0, 540.0, 140.0, 620.0, 60.0, 690.0]
const drops = [0.0, 200.0, 400.0]

// Gentle arches across the room on each side of the subject, and a steep one for room that's
// narrow.
fn arcs_beside(subject: Area) -> List<Route> {
  arches_across(F64(subject.left))
    + arches_across(F64(frame_width - subject.right)).map(path => mirrored(path))
}

// It still runs from left to right.
fn mirrored(path: Route) -> Route {
  path.reversed().map(pixel => at(frame_width - pixel.x, pixel.y))
}

// These are for room that runs from the frame's left edge to a subject `width` pixels from it.
fn arches_across(width: F64) -> List<Route> {
  if width < F64(min_size) { return [] }
  (left, right) = (width / 32.0, width - width / 32.0)
  var ends: List<(Point, Point)> = [
    (Point { x: 0.75 * width, y: 700.0 }, Point { x: right, y: 20.0 }),
  ]
  for drop in drops {
    for y in heights {
      if y + drop < F64(frame_height) {
        ends.push((Point { x: left, y: y + drop }, Point { x: right, y }))
      }
    }
  }

  ends.map(((from, to)) => {
    bulge = (to - from).unit().turned(Point.toward(-90.0)) * (width / 12.0)
    [Pixel.nearest(from), Pixel.nearest(from.mixed(to, 0.5) + bulge), Pixel.nearest(to)]
  })
}
