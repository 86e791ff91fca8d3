import ./samples { brief_along, level_brief }

fn pixels_of(letter: Letter) -> List<(Int, Int)> {
  box = letter.box else return []
  box.corners.map(corner => (corner.x / 100, corner.y / 100))
}

test "a box holds the ink, the outline and a pixel more" {
  letter = Brief { ..level_brief("j"), outline: 0.1 }.letter(0, 100, 200.0)
  expect letter.position == Point { x: 300.0, y: 400.0 } and letter.angle == 0.0
  expect pixels_of(letter) == [(259, 319), (321, 319), (321, 431), (259, 431)]
}

test "on a path that runs down, a letter's top points right" {
  letter = brief_along([(500.0, 100.0), (500.0, 600.0)], "A").letter(0, 100, 200.0)
  expect letter.position == Point { x: 500.0, y: 300.0 } and letter.angle == 90.0
  expect pixels_of(letter) == [(571, 274), (571, 326), (499, 326), (499, 274)]
}

test "a space has a place but no box" {
  letter = level_brief(" ").letter(0, 100, 50.0)
  expect letter.position == Point { x: 150.0, y: 400.0 } and letter.box is none
}
