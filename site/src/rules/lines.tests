import ./area { Area }
import ./samples { design_of, level_line }

test "a new line is blank, has the last line's settings, and goes under it" {
  styled = Line { ..level_line("B", 100, 700, 300), max_size: 77, fill: "#010203", edge: "#040506" }
  var design = design_of([level_line("A", 40, 1240, 100), styled])
  add_line(edit design)
  expect design.lines[2] == Line { ..styled, text: "", path: level_path(100, 700, 460) }
  add_line(edit design)
  expect design.lines.size == 3
}

test "it goes above if an area takes the room below" {
  below = Area { kind: :box, left: 0, top: 420, right: 1280, bottom: 720 }
  var design = Design { lines: [level_line("A", 100, 700, 400)], areas: [below] }
  add_line(edit design)
  expect design.lines[1].path[0].y < 400
}

type Cell = Int where 0 <= it <= 8

test "whatever two straight paths there are, a new one has a long stretch that's away from both" (
  ends: [((Cell, Cell), (Cell, Cell)); 2],
) {
  var design = design_of(ends.map(((from, to)) => Line {
    text: "A",
    path: [from, to].map(((x, y)) => Pixel { x: x * 160, y: y * 90 }),
  }))

  taken = design.lines.flat_map(line => spots_on(line.path))
  add_line(edit design)
  spots = spots_on(design.lines[2].path)
  expect spots.count(spot => taken.all(other => (other - spot).length() > 40.0)) >= 12
}

test "any line can be removed but an only one" {
  var design = design_of(["A", "B", "C"].map(text => level_line(text, 0, 9, 9)))
  remove_line(edit design, 1)
  expect design.lines.map(line => line.text) == ["A", "C"]
  remove_line(edit design, 0)
  remove_line(edit design, 0)
  expect design.lines.map(line => line.text) == ["C"]
}
