import ./area { Area, Kind, Pixel }
import ./composition { compose }
import ./design { Design, Line, Outline, Shadow, SizeLimit, Tracking }
import ./fit { fit }
import ./samples { area_between, block_briefs, level_brief, level_line }

// At size 100, each letter takes 60 pixels of the line, and its box is 52 wide and 72 high.
fn paths(texts: [Text], areas: [Area], margin: Size = 0) -> List<(Int, Int, Int)>? {
  strips = texts.map(text => Strip(level_brief(text), 100))
  shelves = try shelve_neatly(strips, Bounds { areas, margin }, 10.0)
  shelves.map(shelf => {
    path = shelf.tight_path()
    (Int(path[0].x), Int(path[1].x), Int(path[0].y))
  })
}

test "with nothing in the way, the lines are close together in the middle" {
  expect paths(["AB", "ABCD"], []) == some([(579, 700, 354), (519, 760, 437)])
}

test "a line jumps over an area only if it has room nowhere else" {
  wall = Area { kind: :box, left: 300, top: 0, right: 1000, bottom: 720 }
  expect paths(["ABCD ABCD"], [wall]) == some([(0, 1280, 394)])
  expect paths(["ABCD ABCD"], [Area { ..wall, bottom: 600 }]) == some([(384, 895, 672)])
  expect paths(["ABCD\u{a0}ABCD"], [wall]) is none
}

test "a margin is kept on every side" {
  wall = Area { kind: :box, left: 300, top: 0, right: 1000, bottom: 720 }
  expect paths(["ABCD ABCD"], [wall], margin: 24) == some([(21, 1260, 394)])

  // The line is 72 pixels high and a hair more, and stands on a whole pixel.
  below = Area { kind: :box, left: 0, top: 98, right: 1280, bottom: 720 }
  expect paths(["AB"], [below], margin: 24) == some([(580, 701, 96)])
  expect paths(["AB"], [Area { ..below, top: 97 }], margin: 24) is none
  above = Area { ..below, top: 0, bottom: 622 }
  expect paths(["AB"], [above], margin: 24) == some([(580, 701, 694)])
  expect paths(["AB"], [Area { ..above, bottom: 623 }], margin: 24) is none
}

type Cell = Int where 0 <= it <= 16

const phrases = ["A", "Wj", "A BC", "AjA WAB C", "jAB\u{a0}C D"]

fn barred(bars: [(Cell, Cell)]) -> List<Area> {
  bars.map(((top, height)) => {
    area_between(:box, Pixel { x: 0, y: top * 40 }, Pixel { x: 1280, y: top * 40 + height * 5 })
  })
}

// At size 100, a box reaches 71 pixels above its baseline and one below.
fn is_open(y: Int, areas: [Area]) -> Bool {
  24 < y - 71 and y + 1 < 696 and areas.all(area => y + 1 < area.top or area.bottom < y - 71)
}

test "close shelves are found whenever there are any, and are the highest" (
  bars: [(Cell, Cell); 4],
  hole: Cell,
) {
  set_time_limit(120s)
  (areas, most) = (barred(bars), 2 + hole * 4)

  // Going up from the last line, these are the baselines that have room for all the lines below.
  open = List.filled_by(720, y => Int(y)).filter(y => is_open(y, areas))
  var possible = [copy open, [], []]
  for line in 1..3 {
    possible[line] = open.filter(y => possible[line - 1].any(next => 72 < next - y <= 72 + most))
  }

  strips = List.filled_by(3, _ => Strip(level_brief("AB"), 100))
  found = shelve(strips, Bounds { areas, margin: 24, max_hole: F64(most) }, 0.0)
  expect found.map(shelves => shelves[0].y) == possible[2].first().map(y => F64(y))
  shelves = found else return
  expect [1, 2].all(i => 72.0 < shelves[i].y - shelves[i - 1].y <= F64(72 + most))
}

test "on their shelves, lines that are set alone get the size that was planned, and are clear" (
  picks: [Cell; 3],
  blocked: [(Kind, Cell, Cell, Cell, Cell); 3],
  size: SizeLimit,
  settings: (Outline, Tracking, Bool, Shadow),
) {
  set_time_limit(120s)
  var design = Design {
    lines: picks.map(pick => Line { ..level_line(phrases[pick % 5], 0, 9, 9), max_size: size }),
    areas: blocked.map(((kind, left, top, right, bottom)) => {
      area_between(
        kind,
        Pixel { x: left * 80, y: top * 45 },
        Pixel { x: right * 80, y: 720 - bottom * 45 },
      )
    }),
    outline: settings.0,
    tracking: settings.1,
    may_jump: settings.2,
    shadow: settings.3,
  }

  strips = block_briefs(design).map(brief => Strip(brief, size))
  shelves = shelve(strips, Bounds { areas: design.areas }, 0.0) else return
  for i, shelf in shelves { design.lines[i].path = shelf.tight_path() }
  layouts = block_briefs(design).map(brief => fit(brief).layout())
  expect layouts.all(layout => layout?.size == size) and compose(layouts) is not none
}
