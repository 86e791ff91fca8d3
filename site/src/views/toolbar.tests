import test_tabs { BrowserTab, css, role }
import ../helpers {
  Exported, across, drag, exported, hold, level, open_design, saved, saved_path, verdict, with_text,
}
import ../rules/area { Area }
import ../rules/curve { Curve }
import ../rules/design { Design, sample }
import ../rules/point { Point }
import ../rules/samples { design_of, level_line }

with test_tabs

test "a stroke becomes the path, and the next drag moves things again" {
  set_time_limit(120s)
  tab = open_design(level)
  tab.click("Draw")
  expect tab.is_visible(css(".prompt"))
  drag(tab, (200.0, 200.0), (700.0, 200.0))
  expect saved_path(tab) == [(200, 200), (367, 200), (533, 200), (700, 200)]
  expect verdict(tab).starts_with("Fits at 66 px.") and not tab.is_visible(css(".prompt"))
  drag(tab, (700.0, 200.0), (800.0, 200.0))
  expect saved_path(tab).last() == (800, 200)
}

test "a tap or a canceled stroke keeps the old path" {
  set_time_limit(120s)
  tab = open_design(level)
  tab.click("Draw")
  drag(tab, (200.0, 200.0), (205.0, 200.0))
  tab.click("Draw")
  hold(tab, (200.0, 200.0), (700.0, 200.0))
  tab.press("escape")
  tab.pointer_up()
  expect saved(tab) == level and tab.attribute("Draw", "aria-pressed") == "false"
}

test "a trembling tap keeps the old path, and a loop replaces it" {
  set_time_limit(120s)
  tab = open_design(level)
  tab.click("Draw")
  hold(tab, (200.0, 200.0), (200.0, 200.0))
  for i in 0..41 {
    tab.point_at(css("#stage"), if i % 2 == 0 { 203.0 } else { 200.0 }, 200.0)
  }

  tab.pointer_up()
  expect saved(tab) == level and tab.is_disabled("Undo")

  tab.click("Draw")
  hold(tab, (790.0, 360.0), (790.0, 360.0))
  for degrees in 10..=360 by 10 {
    angle = F64(degrees).to_radians()
    tab.point_at(css("#stage"), 640.0 + 150.0 * angle.cos(), 360.0 + 150.0 * angle.sin())
  }

  tab.pointer_up()
  expect saved_path(tab) == [(790, 360), (686, 502), (519, 448), (519, 272), (686, 218), (790, 360)]
}

fn draw(tab: BrowserTab, stroke: [Point]) {
  tab.click("Draw")
  hold(tab, (stroke[0].x, stroke[0].y), (stroke[0].x, stroke[0].y))
  for point in stroke { tab.point_at(css("#stage"), point.x, point.y) }
  tab.pointer_up()
}

fn points(places: [(Int, Int)]) -> List<Point> {
  places.map(((x, y)) => Point { x: F64(x), y: F64(y) })
}

test "a stroke has to be 40 px long, and what's outside the frame counts as on its edge" {
  set_time_limit(120s)
  wow = Design { ..with_text(sample, "WOW"), areas: [] }
  tab = open_design(wow)
  draw(tab, points([(200, 300), (230, 300)]))
  expect saved(tab) == wow
  draw(tab, points([(200, 300), (245, 300)]))
  expect saved_path(tab) == [(200, 300), (245, 300)] and verdict(tab).starts_with("Won’t fit.")
  draw(tab, points([(1000, 300), (1400, 300), (1400, 500)]))
  path = saved_path(tab)
  expect path[0] == (1000, 300) and path.has((1280, 300)) and path.last() == (1280, 500)
}

// Whether the saved path comes within 15 px of each of these, in this order.
fn passes(tab: BrowserTab, places: [(Int, Int)]) -> Bool {
  curve = Curve.through(saved(tab).lines[0].points())
  var along = 0.0
  for (x, y) in places {
    while (curve.at(along).position - Point { x: F64(x), y: F64(y) }).length() > 15.0 {
      if along > curve.length() { return false }
      along += 1.0
    }
  }

  true
}

test "four waves are followed, and a tremble is smoothed out" {
  set_time_limit(180s)
  tab = open_design(Design { ..sample, areas: [] })
  draw(tab, List.filled_by(81, i => {
    Point { x: 40.0 + 15.0 * F64(i), y: 300.0 - 45.0 * Point.toward(18.0 * F64(i)).y }
  }))

  expect passes(tab, List.filled_by(8, i => (115 + 150 * i, 255 + 90 * (i % 2))))
  expect verdict(tab).starts_with("Fits")

  draw(tab, List.filled_by(61, i => Point { x: F64(100 + 10 * i), y: F64(298 + 4 * (i % 2)) }))
  expect saved_path(tab).size <= 6
  expect exported(tab).letters.all(letter => letter.angle.abs() <= 4.0)
}

test "a small half circle and a small ring are followed, the way that they were drawn" {
  set_time_limit(120s)
  tab = open_design(across("WOW"))
  ring = List.filled_by(37, i => {
    Point { x: 640.0, y: 360.0 } + Point.toward(180.0 + 10.0 * F64(i)) * 58.0
  })

  draw(tab, ring[..19])
  expect passes(tab, [(640, 302)])
  draw(tab, ring)
  expect passes(tab, [(640, 302), (698, 360), (640, 418)])
  expect verdict(tab).starts_with("Fits") and sizes(tab)[0] >= 90
}

test "each ready-made shape fits the sample, and can be reversed" {
  set_time_limit(120s)
  tab = open_design(sample)
  for preset in Preset.all {
    tab.click("Shapes")
    tab.click(role(:menuitem, preset.label))
    expect saved(tab).lines[0].path == preset.path() and verdict(tab).starts_with("Fits")
  }

  tab.click("Reverse")
  expect saved_path(tab) == [(1240, 180), (40, 180)]
}

test "wrapping needs a subject, and then curves the path round it" {
  set_time_limit(120s)
  tab = open_design(level)
  tab.click("Wrap subject")
  expect tab.is_visible("Block out the subject with an oval or a box first.")
  tab.click("Oval")
  tab.click("Wrap subject")
  path = saved_path(tab)
  expect path[0].0 < 490 and path[2].1 < 300 and path[4].0 > 790
  expect verdict(tab).starts_with("Fits")
}

test "a headline is wrapped beside a standing person" {
  set_time_limit(120s)
  (left, right) = each((760, 1240), (40, 520))
  person = Area { kind: :box, left, top: 60, right, bottom: 720 }
  tab = open_design(Design { ..with_text(sample, "NO WAY"), areas: [person] })
  tab.click("Wrap subject")
  expect tab.is_enabled("Undo") and sizes(tab)[0] >= 120
  angles = exported(tab).letters.map(letter => letter.angle)
  expect angles.all(angle => angle.abs() <= 90.0) and angles[5] - angles[0] > 10.0
}

test "in narrow room beside the subject, the arc is nearly upright" {
  set_time_limit(120s)
  wide = Area { kind: :box, left: 200, top: 0, right: 1080, bottom: 720 }
  tab = open_design(Design { ..with_text(sample, "NO WAY"), areas: [wide] })
  tab.click("Wrap subject")
  expect saved_path(tab) == [(1086, 20), (1125, 359), (1130, 700)] and sizes(tab) == [141]
}

test "the sample is still wrapped round its subject, and a full frame has no room" {
  set_time_limit(120s)
  tab = open_design(sample)
  tab.click("Wrap subject")
  expect sizes(tab)[0] >= 95 and saved_path(tab)[0].0 < 440 and saved_path(tab)[4].0 > 840

  full = Design { ..with_text(sample, "NO WAY"), areas: [Area { ..wall, left: 0 }] }
  other = open_design(full)
  other.click("Wrap subject")
  expect other.has_text(css("body"), " has room for this headline.")
  expect saved(other) == full and other.is_disabled("Undo")
}

test "a new area is selected, so it can be nudged or removed at once" {
  set_time_limit(120s)
  tab = open_design(level)
  expect tab.is_disabled("Remove")
  tab.click("Badge")
  tab.click("Box")
  tab.press("shift+left")
  expect saved(tab).areas.map(area => (area.kind.name, Int(area.left)))
    == [("badge", 1104), ("box", 470)]
  tab.click("Remove")
  expect saved(tab).areas.size == 1 and tab.is_disabled("Remove")
}

test "no more than twelve areas can be added" {
  set_time_limit(120s)
  tab = open_design(level)
  for _ in 0..12 { tab.click("Badge") }
  expect tab.count(css(".area")) == 12
  expect tab.is_disabled("Oval") and tab.is_disabled("Box") and tab.is_disabled("Badge")
}

test "wrapping changes the current line alone, and keeps it off the other's letters" {
  set_time_limit(120s)
  tab = open_design(sample)
  tab.click("Add line")
  expect tab.is_disabled("Wrap subject")
  tab.type("Line 2", "OOPS")
  tab.click("Wrap subject")
  expect saved(tab).lines[0] == sample.lines[0] and saved_path(tab, line: 1).size == 5
  expect verdict(tab).starts_with("Fits at 97 px on line 1, ")
}

fn sizes(tab: BrowserTab) -> List<Int> {
  verdict(tab).split_text(" px").list().filter_map(part => part.cut_last(' ').1?.to_int())
}

fn keeps_margin(tab: BrowserTab) -> Bool {
  exported(tab).letters
    .flat_map(letter => letter.box)
    .all(((x, y)) => 24.0 <= x <= 1256.0 and 24.0 <= y <= 696.0)
}

test "Stack sets a long headline large beside its subject, and is one step to undo" {
  set_time_limit(120s)
  arctic = Design {
    ..across("I SURVIVED 100 DAYS IN THE ARCTIC"),
    areas: [
      Area { kind: :oval, left: 780, top: 90, right: 1200, bottom: 560 },
      Area { kind: :box, left: 700, top: 520, right: 1280, bottom: 720 },
      Area { kind: :badge, left: 1104, top: 632, right: 1264, bottom: 704 },
    ],
  }

  tab = open_design(arctic)
  tab.click("Stack")
  expect saved(tab).texts() == ["I SURVIVED", "100 DAYS IN", "THE ARCTIC"]
  expect sizes(tab).size == 3 and sizes(tab).all(size => size >= 102)
  heights = saved(tab).lines.flat_map(line => line.path.map(pixel => pixel.y))
  expect heights == heights.sorted() and Set.of(heights).size == 3
  expect keeps_margin(tab) and heights[2] - heights[0] <= 160 and heights[4] - heights[2] <= 160
  tab.click("Undo")
  expect saved(tab) == arctic and tab.is_disabled("Undo")
}

test "Stack sets a long headline on three level lines over the sample's subject" {
  set_time_limit(120s)
  tab = open_design(with_text(sample, "I SURVIVED 100 DAYS IN THE ARCTIC"))
  expect sizes(tab) == [67]
  tab.click("Stack")
  expect saved(tab).texts() == ["I SURVIVED 100", "DAYS IN THE", "ARCTIC"]
  expect sizes(tab) == [111, 113, 105]
  expect saved(tab).lines.flat_map(line => line.path.map(pixel => Int(pixel.y)))
    == [115, 115, 215, 215, 310, 310]
}

// From the leftmost of a line's boxes to the rightmost.
fn left_and_right(document: Exported, line: Int) -> (F64, F64) {
  xs = document.letters.filter(it => it.line == line).flat_map(it => it.box.map(corner => corner.0))
  (xs.min() else panic("it has letters"), xs.max() else panic("it has letters"))
}

const masterpiece = Design {
  ..across("A MASTERPIECE"),
  face: :wide,
  areas: [
    Area { kind: :oval, left: 720, top: 230, right: 1180, bottom: 630 },
    Area { kind: :box, left: 660, top: 560, right: 1200, bottom: 720 },
    Area { kind: :box, left: 480, top: 100, right: 630, bottom: 210 },
    sample.areas[2],
  ],
}

const i_won = Design {
  ..across("I WON !"),
  areas: [Area { kind: :oval, left: 290, top: 60, right: 1010, bottom: 720 }, sample.areas[2]],
}

test "Stack doesn't put a short line off to the side of its neighbor" {
  set_time_limit(120s)
  tab = open_design(each(masterpiece, i_won))
  tab.click("Stack")
  document = exported(tab)
  for line in 2..=saved(tab).lines.size {
    (above, below) = (left_and_right(document, line - 1), left_and_right(document, line))
    expect below.0 < above.1 and above.0 < below.1
  }

  expect sizes(tab).all(size => size >= 79) and keeps_margin(tab)
}

test "a line that jumps over the subject counts as over the next, gap and all" {
  set_time_limit(120s)
  tab = open_design(i_won)
  tab.click("Stack")
  expect saved(tab).texts() == ["I WON", "!"] and sizes(tab) == [131, 200]
  expect saved_path(tab) == [(31, 132), (1251, 132)]
  expect saved_path(tab, line: 1) == [(223, 319), (306, 319)]
}

const wall = Area { kind: :box, left: 420, top: 0, right: 1280, bottom: 720 }

test "Stack breaks at a space, and not at a no-break one" {
  set_time_limit(120s)
  tab = open_design(Design { ..across("100\u{a0}KM"), areas: [wall] })
  tab.click("Stack")
  expect saved(tab).texts() == ["100\u{a0}KM"] and verdict(tab).starts_with("Fits")
  tab.type("Headline", "100 KM")
  tab.click("Stack")
  expect saved(tab).texts() == ["100", "KM"]
    and saved_path(tab)[0].1 < saved_path(tab, line: 1)[0].1
  expect sizes(tab).size == 2 and sizes(tab).all(size => size >= 150)
}

test "Stack joins lines that are as large on one, though no space has been typed" {
  set_time_limit(120s)
  tab = open_design(design_of([level_line("GO", 100, 700, 200), level_line("NOW", 100, 700, 400)]))
  tab.focus("Line 2")
  tab.click("Stack")
  expect tab.value("Headline") == "GO NOW" and sizes(tab) == [200]
}

test "Stack goes up to the edge if nothing fits 24 px from it" {
  set_time_limit(120s)
  tab = open_design(Design { ..across("GO NOW"), areas: [Area { ..wall, left: 0, top: 44 }] })
  tab.click("Stack")
  expect sizes(tab).size == 1 and sizes(tab)[0] >= 45 and saved_path(tab)[0].1 < 44
  expect not keeps_margin(tab)
}

test "Stack says when it finds no room, and changes nothing" {
  set_time_limit(120s)
  tab = open_design(Design { ..across("GO NOW"), areas: [Area { ..wall, left: 0 }] })
  tab.click("Stack")
  expect tab.is_visible("Stack found no room for this headline.") and tab.is_disabled("Undo")
}

test "for right-to-left text, the stage, Stack and Wrap subject don't blame the room" {
  set_time_limit(120s)
  tab = open_design(with_text(sample, "HI שלום"))
  tab.click(each("Stack", "Wrap subject"))
  expect tab.texts(css(".prompt")) == ["Right-to-left text can’t be set"]
  expect tab.is_visible("Right-to-left text can’t be set.") and tab.is_disabled("Undo")
}

test "whatever keeps a line from being set, the room is blamed only if it's the room" {
  set_time_limit(180s)
  (text, reason) = each(
    ("مرحبا", "Right-to-left text can’t be set"),
    ("GO \u{378}", "A character is missing from the font"),
    ("I".repeat(151), "The headline is too long"),
    ("GO", "The headline doesn’t fit"),
  )

  // The frame is full, so each of them lacks room as well.
  lines = List.filled(each(0, 1), level_line("", 100, 700, 200)) + [level_line(text, 100, 700, 400)]
  for button in ["Stack", "Wrap subject"] {
    tab = open_design(Design { lines, areas: [Area { ..wall, left: 0 }] })
    tab.focus(css("#line-{lines.size}"))
    expect tab.texts(css(".prompt")) == [reason]
    tab.click(button)
    expect tab.is_disabled("Undo")
    expect tab.has_text(css("[data-kind=warning]"), if text == "GO" { " room " } else { reason })
    tab.close()
  }
}

test "Stack names what it can't mend, though the verdict is of an earlier line's room" {
  set_time_limit(120s)
  tab = open_design(design_of([level_line("HHHH", 100, 140, 200), level_line("ש", 100, 700, 400)]))
  expect verdict(tab).starts_with("Won’t fit.") and tab.is_visible("The headline doesn’t fit")
  tab.click("Stack")
  expect tab.is_visible("Right-to-left text can’t be set.")
}

test "Wrap subject speaks of its own line, though the stage is of an earlier one" {
  set_time_limit(120s)
  lines = [level_line("ש", 100, 700, 200), level_line("WAY", 100, 700, 400)]
  full = Design { lines, areas: [Area { ..wall, left: 0 }] }
  tab = open_design(full)
  tab.focus("Line 2")
  expect tab.texts(css(".prompt")) == ["Right-to-left text can’t be set"]
  tab.click("Wrap subject")
  expect tab.is_visible("No arc round the subject has room for line 2.") and saved(tab) == full
}

test "of a line that's too long and one that's right-to-left, the first gives the reason" {
  set_time_limit(120s)
  long = "A".repeat(151)
  (texts, report, reason) = each(
    ([long, "ש"], "Too long. It has 152 characters", "The headline is too long"),
    (["ש", long], "Can’t set right-to-left text.", "Right-to-left text can’t be set"),
  )

  lines = [level_line(texts[0], 100, 700, 200), level_line(texts[1], 100, 700, 400)]
  tab = open_design(Design { ..sample, lines })
  expect verdict(tab).starts_with(report) and tab.texts(css(".prompt")) == [reason]
  if each(true, false) {
    tab.click("Stack")
    expect tab.is_visible("{reason}.")
  } else {
    // Either line 2 is too long by itself, or the headline is as a whole.
    tab.focus("Line 2")
    tab.click("Wrap subject")
    expect tab.is_visible("The headline is too long.")
  }
}
