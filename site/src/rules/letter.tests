import ./area { Pixel }
import ./curve { Piece, pieces_through }
import ./samples { brief_along, level_brief }

fn pixels_of(letter: Letter) -> List<(Int, Int)> {
  box = letter.box else return []
  box.corners.map(corner => (corner.x / 100, corner.y / 100))
}

test "a box holds the ink, the outline and a pixel more" {
  letter = Brief { ..level_brief("j"), outline: 0.1 }.letter(0, 100, 200.0)
  expect letter.position == Point { x: 300.0, y: 400.0 } and letter.angle == 0.0
  expect pixels_of(letter) == [(259, 319), (321, 319), (321, 431), (259, 431)]
}

test "on a path that runs down, a letter's top points right" {
  letter = brief_along([(500.0, 100.0), (500.0, 600.0)], "A").letter(0, 100, 200.0)
  expect letter.position == Point { x: 500.0, y: 300.0 } and letter.angle == 90.0
  expect pixels_of(letter) == [(571, 274), (571, 326), (499, 326), (499, 274)]
}

test "a box holds the shadow, which falls right and down however the letter is turned" {
  (from, to, expected) = each(
    ((300.0, 300.0), (700.0, 300.0), [(474, 229), (536, 229), (536, 311), (474, 311)]),
    ((500.0, 100.0), (500.0, 500.0), [(581, 274), (581, 336), (499, 336), (499, 274)]),
    ((700.0, 300.0), (300.0, 300.0), [(536, 381), (474, 381), (474, 299), (536, 299)]),
    ((500.0, 500.0), (500.0, 100.0), [(429, 336), (429, 274), (511, 274), (511, 336)]),
  )
  letter = Brief { ..brief_along([from, to], "A"), shadow: 0.1 }.letter(0, 100, 200.0)
  expect pixels_of(letter) == expected
}

test "a space has a place but no box" {
  letter = level_brief(" ").letter(0, 100, 50.0)
  expect letter.position == Point { x: 150.0, y: 400.0 } and letter.box is none
}

// The point that a browser draws for a piece of the path, by de Casteljau's construction.
fn drawn_at(piece: Piece, t: F64) -> Point {
  var points: List<Point> = [piece.from, piece.pull_out, piece.pull_in, piece.to]
  while points.size > 1 {
    points = List.filled_by(points.size - 1, i => points[i] * (1.0 - t) + points[i + 1] * t)
  }

  points[0]
}

type Thousandths = Int where 0 <= it <= 1000

fn expect_on_drawn_path(path: [Pixel], share: Thousandths) {
  brief = brief_along(path.map(pixel => (F64(pixel.x), F64(pixel.y))), "A")
  letter = brief.letter(0, 100, brief.curve.length() * F64(share) / 1000.0)
  drawn = pieces_through(path.map(pixel => pixel.point()))
    .flat_map(piece => { List.filled_by(5001, i => drawn_at(piece, F64(i) / 5000.0)) })

  // The path may pass more than once, and has no heading where two of its points are the same.
  near = List
    .filled_by(drawn.size - 1, i => (drawn[i], drawn[i + 1] - drawn[i]))
    .filter(((point, _)) => (point - letter.position).length() < 1.0)
  expect not near.is_empty()
  if path[0] == path[1] or path[1] == path[2] { return }
  expect near.any(((_, step)) => step.unit().dot(Point.toward(letter.angle)) > 0.9998)
}

test "a letter stands within a pixel of the drawn path, and is upright to it" (
  path: [Pixel; 3],
  share: Thousandths,
) {
  set_time_limit(120s)
  expect_on_drawn_path(path, share)
}

test "a letter is upright even in the hairpin of a long piece" {
  expect_on_drawn_path([Pixel { x: 766, y: 0 }, Pixel { x: 780, y: 0 }, Pixel { x: 0, y: 63 }], 911)
}
