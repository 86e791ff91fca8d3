// Wrap subject, which tries many arcs round the subject and beside it.
import ./area { Area, Pixel, frame_height, frame_width }
import ./arrangement { together }
import ./design { Design, Line, Route }
import ./fit { fit, min_size, opened_by }
import ./layout { Layout }
import ./letter { Brief, Letter }
import ./point { Point }

// The subject is taken to be the largest area that isn't a badge.
pub fn subject_of(design: Design) -> Area? {
  design.areas.filter(area => area.kind != :badge).max_by(area => area.width() * area.height())
}

// An arc beside the subject doesn't wrap it, so its score counts for only this much.
const beside_weight = 0.75

// How well a line does on an arc. Leaving the other lines as they were counts before any score.
data Rating { leaves_others: Bool = false, score: F64 = 0.0 }
Rating is Ordered

// The arc with the highest rating wins, and the first wins a tie.
pub fn around_subject(design: Design, briefs: [Brief], line: Size) -> Route? {
  subject = try subject_of(design)
  arcs = arcs_around(subject).map(path => (path, 1.0))
    + arcs_beside(subject).map(path => (path, beside_weight))
  var others = Others(briefs, line), best: Route? = none, best_rating = Rating {}
  for (path, weight) in arcs {
    brief = design.brief(Line { ..design.lines[line], path }, copy briefs[line].headline)
    to_beat = if best_rating.leaves_others { best_rating.score } else { 0.0 }
    rating = others.rating_of(brief, weight, to_beat) else continue
    if rating > best_rating { (best, best_rating) = (path, rating) }
  }

  best
}

// The lines other than `line`. `alone` has each as it's set by itself, and `letters` has where they
// stand with one another. Only if they all have room can they be asked to share it.
data Others { line: Size, alone: List<Layout?>, letters: List<Letter>, can_share: Bool }

fn Others.new(briefs: [Brief], line: Size) -> Others {
  alone = List.filled_by(briefs.size, i => if i == line { none } else { fit(briefs[i]).layout() })
  composition = together(alone)
  letters = letters_except(line, composition?.layouts else alone)
  Others { line, alone, letters, can_share: composition is not none and not letters.is_empty() }
}

// It's none unless the line scores more than `to_beat`, both where it keeps off the others' letters
// and as the page would set it among them.
fn Others.rating_of(edit self, brief: Brief, weight: F64, to_beat: F64) -> Rating? {
  // A score is never more than the size, so a short arc needn't be tried.
  ems = brief.headline.glyphs.sum(glyph => glyph.metrics.advance)
  if weight * brief.curve.length() < to_beat * ems { return none }

  kept_off = weight * score(try fit(brief.avoiding(@letters)).layout())
  if kept_off <= to_beat { return none }
  if not @can_share { return Rating { leaves_others: true, score: kept_off } }

  @alone[@line] = fit(brief).layout()
  layouts = try together(@alone)?.layouts
  shared = weight * score(try layouts[@line])
  if shared <= to_beat { return none }
  Rating { leaves_others: letters_except(@line, layouts) == @letters, score: shared }
}

fn letters_except(line: Size, layouts: [Layout?]) -> List<Letter> {
  (layouts[..line] + layouts[line + 1..]).flat_map(layout => layout?.letters else [])
}

// The size, less a third for letters that lie on their sides. A letter that's upside down spoils
// it, and so does a jump.
fn score(layout: Layout) -> F64 {
  var angles = List<F64>()
  for i, glyph in layout.brief.headline.glyphs {
    if glyph.is_seen() { angles.push(layout.letters[i].angle) }
  }

  if angles.any(angle => angle.abs() > 100.0) { return 0.0 }
  if opened_by(layout).any(pixels => pixels > F64(layout.size) / 2.0) { return 0.0 }
  uprightness = angles.sum(angle => Point.toward(angle).x) / F64(angles.size)
  F64(layout.size) * (2.0 + uprightness) / 3.0
}

// The arcs that are tried: how far out from the subject they are, across and down, which way their
// middle lies from it, and how many degrees they cover.
const margins = [(30.0, 30.0), (180.0, 40.0), (330.0, 50.0), (130.0, 130.0), (400.0, 150.0)]
const middles = [-90.0, -120.0, -60.0, -150.0, -30.0, 90.0, 130.0, 50.0]
const sweeps = [215.0, 170.0, 120.0, 70.0]

fn arcs_around(subject: Area) -> List<Route> {
  // A box's corners stick out of the oval that fits inside it.
  stretch = if subject.kind == :oval { 0.5 } else { 0.71 }
  radii = Point { x: F64(subject.width()), y: F64(subject.height()) } * stretch
  var arcs = List<Route>()
  for (x, y) in margins {
    for middle in middles {
      for sweep in sweeps {
        if arc(subject.center(), radii + Point { x, y }, middle, sweep) is some(path) {
          arcs.push(path)
        }
      }
    }
  }

  arcs
}

// Part of an oval, running left to right so that the letters aren't upside down. The angles are in
// degrees. It's none if it leaves the frame.
fn arc(center: Point, radii: Point, middle: F64, sweep: F64) -> Route? {
  var path = List<Pixel>()
  for quarter in -2..=2 {
    direction = Point.toward(middle - middle.sign() * sweep * F64(quarter) / 4.0)
    point = center + Point { x: direction.x * radii.x, y: direction.y * radii.y }
    if (Pixel.nearest(point).point() - point).length() > 1.0 { return none }
    path.push(Pixel.nearest(point))
  }

  Route.of(path)
}

// The heights at which an arc beside the subject meets it, and how much lower it is at the frame's
// edge. The first wins a tie.
const heights = [380.0, 300.0, 460.0, 220.0, 540.0, 140.0, 620.0, 60.0, 690.0]
const drops = [0.0, 200.0, 400.0]

// Gentle arches across the room on each side of the subject, and a steep one for room that's
// narrow.
fn arcs_beside(subject: Area) -> List<Route> {
  arches_across(F64(subject.left))
    + arches_across(F64(frame_width - subject.right)).map(path => mirrored(path))
}

// It still runs from left to right.
fn mirrored(path: Route) -> Route {
  path.reversed().map(pixel => Pixel { ..pixel, x: frame_width - pixel.x })
}

// These are for room that runs from the frame's left edge to a subject `width` pixels from it.
fn arches_across(width: F64) -> List<Route> {
  if width < F64(min_size) { return [] }
  (left, right) = (width / 32.0, width - width / 32.0)
  var ends: List<(Point, Point)> = [
    (Point { x: 0.75 * width, y: 700.0 }, Point { x: right, y: 20.0 }),
  ]
  for drop in drops {
    for y in heights {
      if y + drop < F64(frame_height) {
        ends.push((Point { x: left, y: y + drop }, Point { x: right, y }))
      }
    }
  }

  ends.map(((from, to)) => {
    bulge = (to - from).unit().turned(Point.toward(-90.0)) * (width / 12.0)
    [Pixel.nearest(from), Pixel.nearest(from.mixed(to, 0.5) + bulge), Pixel.nearest(to)]
  })
}
