import ./arrangement { arrange }
import ./headline { Headline }
import ./samples { block_briefs, block_headline, level_line }

test "a wobbly stroke becomes a few even points, from its start to its end" {
  stroke = List.filled_by(301, i => Point { x: 100.0 + F64(i) * 2.0, y: 300.0 + F64(i % 2) * 0.4 })
  expect from_stroke(stroke)
    == some([at(100, 300), at(250, 300), at(400, 300), at(550, 300), at(700, 300)])
}

test "a tap isn't a path, and a long scribble that leaves the frame still is" {
  expect from_stroke([Point { x: 5.0 }]) is none
  expect from_stroke([Point { x: 5.0 }, Point { x: 30.0 }]) is none
  scribble = List.filled_by(99, i => Point { x: F64(i % 2) * 3000.0 - 500.0, y: F64(i) * 9.0 })
  expect from_stroke(scribble)?.size == design.max_points
}

type Wobble = Int where -30 <= it <= 30

test "a stroke is a path only if it gets 20 px from its start, and then so does the path" (
  wobbles: List<(Wobble, Wobble)>,
  is_closed: Bool,
) {
  start = Point { x: 400.0, y: 300.0 }
  visited = wobbles.map(((x, y)) => start + Point { x: F64(x), y: F64(y) })
  stroke = [start] + visited + if is_closed { [start] } else { List<Point>() }
  gets_away = wobbles.any(((x, y)) => x * x + y * y >= 400)
  match from_stroke(stroke) {
    some(path) => {
      expect gets_away and path[0] == at(400, 300)
      expect path.any(pixel => (pixel.point() - start).length() >= 19.0)
    }
    none => expect not (gets_away and is_closed)
  }
}

fn wrapped(design: Design, headline: Headline) -> Route? {
  around_subject(design, [design.brief(design.lines[0], headline)], 0)
}

fn with_subject(area: Area) -> Design { Design { ..design.sample, areas: [area] } }

test "a wrapped headline is large and the right way up, wherever the subject is" {
  subject = each(
    Area { kind: :oval, left: 440, top: 300, right: 840, bottom: 720 },
    Area { kind: :oval, left: 800, top: 100, right: 1260, bottom: 700 },
    Area { kind: :box, left: 500, top: 0, right: 780, bottom: 300 },
  )
  headline = block_headline("LOOK AT THIS")
  path = wrapped(with_subject(subject), headline) else panic("there's room")
  :fitted(layout) = fit(with_subject(subject).brief(Line { text: headline.text, path }, headline))
    else panic("a path is only offered if it fits")
  expect layout.size >= 70
  expect layout.letters.all(letter => letter.angle.abs() <= 100.0)
}

test "there's no wrapping a badge, or a subject that fills the frame" {
  whole = Area { kind: :box, left: 0, top: 0, right: 1280, bottom: 720 }
  badge = Area { kind: :badge, left: 600, top: 400, right: 700, bottom: 450 }
  expect wrapped(with_subject(each(whole, badge)), block_headline("HI")) is none
}

test "spaces at the ends of a headline don't change the arc that it's wrapped on" {
  set_time_limit(120s)
  subject = with_subject(Area { kind: :oval, left: 440, top: 300, right: 840, bottom: 720 })
  padded = each("LOOK AT THIS{" ".repeat(40)}", "{" ".repeat(40)}LOOK AT THIS")
  expect wrapped(subject, block_headline(padded))
    == wrapped(subject, block_headline("LOOK AT THIS"))
}

fn wrap(edit design: Design, line: Size) -> List<Layout?> {
  design.lines[line].path =
    around_subject(design, block_briefs(design), line) else panic("there's room")
  if arrange(block_briefs(design)) is :fitted(composition) { composition.layouts } else { [] }
}

const head = Area { kind: :oval, left: 490, top: 300, right: 790, bottom: 660 }

test "a second line is wrapped where it leaves the first as it was" {
  set_time_limit(120s)
  var wrapping = Design { lines: [level_line("LOOK AT THIS", 0, 9, 9)], areas: [head] }
  first = wrap(edit wrapping, 0)[0]
  wrapping.lines.push(Line { ..wrapping.lines[0], text: "NOW" })
  both = wrap(edit wrapping, 1)
  expect both[0] == first and (both[1]?.size else 0) >= 70
}

test "a line can be wrapped though another can't be set" {
  set_time_limit(120s)
  var wrapping = Design {
    lines: [level_line("ש", 0, 9, 9), level_line("NOW", 0, 9, 9)],
    areas: [head],
  }

  expect wrap(edit wrapping, 1) == [] and wrapping.lines[1].path.size == 5
}
