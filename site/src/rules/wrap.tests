import ./arrangement { arrange }
import ./headline { Headline }
import ./samples { area_between, at, block_briefs, block_headline, level_line }

fn wrapped(design: Design, headline: Headline) -> Route? {
  around_subject(design, [design.brief(design.lines[0], headline)], 0)
}

fn with_subject(area: Area) -> Design { Design { ..design.sample, areas: [area] } }

test "a wrapped headline is large and the right way up, wherever the subject is" {
  subject = each(
    Area { kind: :oval, left: 440, top: 300, right: 840, bottom: 720 },
    Area { kind: :oval, left: 800, top: 100, right: 1260, bottom: 700 },
    Area { kind: :box, left: 500, top: 0, right: 780, bottom: 300 },
  )
  headline = block_headline("LOOK AT THIS")
  path = wrapped(with_subject(subject), headline) else panic("there's room")
  :fitted(layout) = fit(with_subject(subject).brief(Line { text: headline.text, path }, headline))
    else panic("a path is only offered if it fits")
  expect layout.size >= 70
  expect layout.letters.all(letter => letter.angle.abs() <= 100.0)
}

type Cell = Int where 0 <= it <= 16

test "if a headline fits on a level path beside the subject, it's wrapped at least half as large" (
  corners: (Cell, Cell, Cell, Cell),
  is_oval: Bool,
  is_long: Bool,
) {
  set_time_limit(120s)
  subject = area_between(
    if is_oval { :oval } else { :box },
    Pixel { x: corners.0 * 80, y: corners.1 * 10 },
    Pixel { x: 1280 - corners.2 * 80, y: 720 - corners.3 * 10 },
  )

  (design, headline) = (with_subject(subject), block_headline(if is_long { "NO WAY" } else { "A" }))
  by_hand = max(
    size_on(design, headline, [at(0, 400), at(subject.left, 400)]),
    size_on(design, headline, [at(subject.right, 400), at(1280, 400)]),
  )

  if by_hand == 0 { return }
  path = wrapped(design, headline) else panic("there's room")
  expect 2 * size_on(design, headline, path) >= by_hand
}

fn size_on(design: Design, headline: Headline, path: Route) -> Int {
  fit(design.brief(Line { text: headline.text, path }, copy headline)).layout()?.size else 0
}

test "there's no wrapping a badge, or a subject that fills the frame" {
  whole = Area { kind: :box, left: 0, top: 0, right: 1280, bottom: 720 }
  badge = Area { kind: :badge, left: 600, top: 400, right: 700, bottom: 450 }
  expect wrapped(with_subject(each(whole, badge)), block_headline("HI")) is none
}

test "spaces at the ends of a headline don't change the arc that it's wrapped on" {
  set_time_limit(120s)
  subject = with_subject(Area { kind: :oval, left: 440, top: 300, right: 840, bottom: 720 })
  padded = each("LOOK AT THIS{" ".repeat(40)}", "{" ".repeat(40)}LOOK AT THIS")
  expect wrapped(subject, block_headline(padded))
    == wrapped(subject, block_headline("LOOK AT THIS"))
}

fn wrap(edit design: Design, line: Size) -> List<Layout?> {
  design.lines[line].path =
    around_subject(design, block_briefs(design), line) else panic("there's room")
  if arrange(block_briefs(design)) is :fitted(composition) { composition.layouts } else { [] }
}

const head = Area { kind: :oval, left: 490, top: 300, right: 790, bottom: 660 }

test "a second line is wrapped where it leaves the first as it was" {
  set_time_limit(120s)
  var wrapping = Design { lines: [level_line("LOOK AT THIS", 0, 9, 9)], areas: [head] }
  first = wrap(edit wrapping, 0)[0]
  wrapping.lines.push(Line { ..wrapping.lines[0], text: "NOW" })
  both = wrap(edit wrapping, 1)
  expect both[0] == first and (both[1]?.size else 0) >= 70
}

test "a line can be wrapped though another can't be set" {
  set_time_limit(120s)
  var wrapping = Design {
    lines: [level_line("ש", 0, 9, 9), level_line("NOW", 0, 9, 9)],
    areas: [head],
  }

  expect wrap(edit wrapping, 1) == [] and wrapping.lines[1].path.size == 5
}
