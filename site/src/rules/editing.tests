import ./design { max_areas, max_points }

const box = Area { kind: :box, left: 100, top: 200, right: 300, bottom: 400 }

const start = Design {
  lines: [Line { text: "HI", path: [Pixel { x: 100, y: 600 }, Pixel { x: 500, y: 300 }] }],
  areas: [box],
}

fn moved(handle: Handle, x: Int, y: Int) -> Design {
  var design = start
  move(edit design, handle, Step { x, y })
  design
}

fn path_of(design: Design) -> List<(Int, Int)> {
  design.lines[0].path.map(it => (Int(it.x), Int(it.y)))
}

test "a point moves by itself, as far as the edge" {
  expect path_of(moved(:point(0, 1), 20, -30)) == [(100, 600), (520, 270)]
  expect path_of(moved(:point(0, 0), -500, 500)) == [(0, 720), (500, 300)]
}

test "the whole path keeps its shape at an edge" {
  expect path_of(moved(:path(0), -500, 500)) == [(0, 720), (400, 420)]
  expect path_of(moved(:path(0), 5000, -5000)) == [(880, 300), (1280, 0)]
}

test "a midpoint becomes a point, until the path is full" {
  expect path_of(moved(:midpoint(0, 0), 0, -50)) == [(100, 600), (300, 400), (500, 300)]

  var design = start
  for _ in 0..30 { move(edit design, :midpoint(0, 0), Step { x: 5, y: 0 }) }
  expect design.lines[0].path.size == max_points
}

test "an area keeps its size at an edge" {
  expect moved(:area(0), -500, 10).areas
    == [Area { ..box, left: 0, right: 200, top: 210, bottom: 410 }]
}

test "each corner resizes its own two sides, and can't cross the others" {
  expect moved(:corner(0, 0), 10, 20).areas == [Area { ..box, left: 110, top: 220 }]
  expect moved(:corner(0, 1), 10, 20).areas == [Area { ..box, right: 310, top: 220 }]
  expect moved(:corner(0, 2), 10, 20).areas == [Area { ..box, right: 310, bottom: 420 }]
  expect moved(:corner(0, 3), 10, 20).areas == [Area { ..box, left: 110, bottom: 420 }]
  expect moved(:corner(0, 0), 900, 900).areas == [Area { ..box, left: 276, top: 376 }]
}

test "a path keeps its last two points" {
  var design = moved(:midpoint(0, 0), 0, -50)
  remove(edit design, :point(0, 0))
  remove(edit design, :point(0, 0))
  expect path_of(design) == [(300, 400), (500, 300)]
}

test "areas are added up to the limit, and removed" {
  var design = start
  for _ in 0..20 { add_area(edit design, :oval) }
  expect design.areas.size == max_areas and Set.of(design.areas).size == max_areas
  remove(edit design, :area(0))
  expect design.areas.size == max_areas - 1 and not design.areas.has(box)
}
