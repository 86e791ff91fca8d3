import ./arrangement { arrange }
import ./curve { Curve }
import ./headline { Headline }
import ./samples { block_briefs, block_headline, level_line }

test "a wobbly stroke becomes a few even points, from its start to its end" {
  stroke = List.filled_by(301, i => Point { x: 100.0 + F64(i) * 2.0, y: 300.0 + F64(i % 2) * 0.4 })
  expect from_stroke(stroke)
    == some([at(100, 300), at(250, 300), at(400, 300), at(550, 300), at(700, 300)])
}

test "a tap isn't a path, and a long scribble that leaves the frame still is" {
  expect from_stroke([Point { x: 5.0 }]) is none
  expect from_stroke([Point { x: 5.0 }, Point { x: 30.0 }]) is none
  scribble = List.filled_by(99, i => Point { x: F64(i % 2) * 3000.0 - 500.0, y: F64(i) * 9.0 })
  expect from_stroke(scribble)?.size == design.max_points
}

type Wobble = Int where -30 <= it <= 30

test "a stroke is a path only if it gets 20 px from its start, and then so does the path" (
  wobbles: List<(Wobble, Wobble)>,
  is_closed: Bool,
) {
  start = Point { x: 400.0, y: 300.0 }
  visited = wobbles.map(((x, y)) => start + Point { x: F64(x), y: F64(y) })
  stroke = [start] + visited + if is_closed { [start] } else { List<Point>() }
  gets_away = wobbles.any(((x, y)) => x * x + y * y >= 400)
  match from_stroke(stroke) {
    some(path) => {
      expect gets_away and path[0] == at(400, 300)
      expect path.any(pixel => (pixel.point() - start).length() >= 19.0)
    }
    none => expect not (gets_away and is_closed)
  }
}

fn curve_of(stroke: [Point]) -> Curve {
  path = from_stroke(stroke) else panic("it isn't a slip")
  Curve.through(path.map(pixel => pixel.point()))
}

// Whether two people can walk the stroke and its path from start to end, never turning back and
// never more than 15 px apart. It tries every way, in steps of 3 px or less.
fn is_followed(stroke: [Point]) -> Bool {
  var drawn: List<Point> = [stroke[0]]
  for i in 1..stroke.size {
    steps = ((stroke[i] - stroke[i - 1]).length() / 3.0).ceil().to_int() else panic("it's finite")
    for n in 1..=steps {
      drawn.push(stroke[i - 1].mixed(stroke[i], F64(n) / F64(steps)))
    }
  }

  curve = curve_of(stroke)
  last = (curve.length() / 3.0).ceil().to_int() else panic("it's finite")
  on_path = List.filled_by(last + 1, i => curve.at(3.0 * F64(i)).position)

  // The places on the path where one can be while the other is at this place of the stroke.
  var places: List<Int> = [0]
  for point in drawn {
    var next = List<Int>()
    for place in places {
      var to = max(place, (next.last() else -1) + 1)
      while to <= last and (to <= place + 1 or next.last() == to - 1) {
        if (on_path[to] - point).length() <= 15.0 { next.push(to) }
        to += 1
      }
    }

    places = next
  }

  places.has(last)
}

type Waves = Int where 1 <= it <= 9
type Height = Int where 0 <= it <= 100
type Tremble = Int where 0 <= it <= 3

test "waves are followed, though the hand trembles" (
  waves: Waves,
  height: Height,
  tremble: Tremble,
) {
  set_time_limit(120s)
  expect is_followed(List.filled_by(241, i => Point {
    x: 40.0 + 5.0 * F64(i),
    y: 300.0
      + F64(height) / 2.0 * Point.toward(1.5 * F64(i * waves)).y
      + F64(tremble * (i % 3 - 1)),
  }))
}

type Radius = Int where 15 <= it <= 350
type Degrees = Int where 180 <= it <= 720

test "an arc or a ring of any size is followed, whichever way it turns" (
  radius: Radius,
  start: Degrees,
  sweep: Degrees,
  is_clockwise: Bool,
) {
  set_time_limit(120s)
  turn = F64(if is_clockwise { sweep } else { -sweep })
  expect is_followed(List.filled_by(101, i => {
    Point { x: 640.0, y: 360.0 } + Point.toward(F64(start) + turn * F64(i) / 100.0) * F64(radius)
  }))
}

type Corners = List<Pixel> where 2 <= it.size <= 8

test "any stroke is followed unless its path has all 24 points, and one sharp corner always is" (
  corners: Corners,
) {
  set_time_limit(120s)
  stroke = corners.map(pixel => pixel.point())
  path = from_stroke(stroke) else return
  expect path[0] == corners[0] and path.last() == corners.last()
  expect is_followed(stroke) or (path.size == 24 and corners.size > 3)
}

test "a tremble along a level stroke doesn't bend its path, however often the pointer reports" {
  (gap, tremble) = (each(1, 2, 5, 10), each(1, 2, 3))
  stroke = List.filled_by(600 / gap + 1, i => {
    Point { x: F64(100 + gap * i), y: F64(300 + tremble * (2 * (i % 2) - 1)) }
  })

  expect (from_stroke(stroke)?.size else 99) <= 6
  curve = curve_of(stroke)
  for along in 0..=600 by 20 { expect curve.at(F64(along)).direction.degrees().abs() <= 4.0 }
}

fn wrapped(design: Design, headline: Headline) -> Route? {
  around_subject(design, [design.brief(design.lines[0], headline)], 0)
}

fn with_subject(area: Area) -> Design { Design { ..design.sample, areas: [area] } }

test "a wrapped headline is large and the right way up, wherever the subject is" {
  subject = each(
    Area { kind: :oval, left: 440, top: 300, right: 840, bottom: 720 },
    Area { kind: :oval, left: 800, top: 100, right: 1260, bottom: 700 },
    Area { kind: :box, left: 500, top: 0, right: 780, bottom: 300 },
  )
  headline = block_headline("LOOK AT THIS")
  path = wrapped(with_subject(subject), headline) else panic("there's room")
  :fitted(layout) = fit(with_subject(subject).brief(Line { text: headline.text, path }, headline))
    else panic("a path is only offered if it fits")
  expect layout.size >= 70
  expect layout.letters.all(letter => letter.angle.abs() <= 100.0)
}

type Cell = Int where 0 <= it <= 16

test "if a headline fits on a level path beside the subject, it's wrapped at least half as large" (
  corners: (Cell, Cell, Cell, Cell),
  is_oval: Bool,
  is_long: Bool,
) {
  set_time_limit(120s)
  subject = Area.between(
    if is_oval { :oval } else { :box },
    Pixel { x: corners.0 * 80, y: corners.1 * 10 },
    Pixel { x: 1280 - corners.2 * 80, y: 720 - corners.3 * 10 },
  )

  (design, headline) = (with_subject(subject), block_headline(if is_long { "NO WAY" } else { "A" }))
  by_hand = max(
    size_on(design, headline, [at(0, 400), at(subject.left, 400)]),
    size_on(design, headline, [at(subject.right, 400), at(1280, 400)]),
  )

  if by_hand == 0 { return }
  path = wrapped(design, headline) else panic("there's room")
  expect 2 * size_on(design, headline, path) >= by_hand
}

fn size_on(design: Design, headline: Headline, path: Route) -> Int {
  fit(design.brief(Line { text: headline.text, path }, copy headline)).layout()?.size else 0
}

test "there's no wrapping a badge, or a subject that fills the frame" {
  whole = Area { kind: :box, left: 0, top: 0, right: 1280, bottom: 720 }
  badge = Area { kind: :badge, left: 600, top: 400, right: 700, bottom: 450 }
  expect wrapped(with_subject(each(whole, badge)), block_headline("HI")) is none
}

test "spaces at the ends of a headline don't change the arc that it's wrapped on" {
  set_time_limit(120s)
  subject = with_subject(Area { kind: :oval, left: 440, top: 300, right: 840, bottom: 720 })
  padded = each("LOOK AT THIS{" ".repeat(40)}", "{" ".repeat(40)}LOOK AT THIS")
  expect wrapped(subject, block_headline(padded))
    == wrapped(subject, block_headline("LOOK AT THIS"))
}

fn wrap(edit design: Design, line: Size) -> List<Layout?> {
  design.lines[line].path =
    around_subject(design, block_briefs(design), line) else panic("there's room")
  if arrange(block_briefs(design)) is :fitted(composition) { composition.layouts } else { [] }
}

const head = Area { kind: :oval, left: 490, top: 300, right: 790, bottom: 660 }

test "a second line is wrapped where it leaves the first as it was" {
  set_time_limit(120s)
  var wrapping = Design { lines: [level_line("LOOK AT THIS", 0, 9, 9)], areas: [head] }
  first = wrap(edit wrapping, 0)[0]
  wrapping.lines.push(Line { ..wrapping.lines[0], text: "NOW" })
  both = wrap(edit wrapping, 1)
  expect both[0] == first and (both[1]?.size else 0) >= 70
}

test "a line can be wrapped though another can't be set" {
  set_time_limit(120s)
  var wrapping = Design {
    lines: [level_line("ש", 0, 9, 9), level_line("NOW", 0, 9, 9)],
    areas: [head],
  }

  expect wrap(edit wrapping, 1) == [] and wrapping.lines[1].path.size == 5
}
