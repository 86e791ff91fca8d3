import json { Json }
import test_tabs { BrowserTab, becomes_true, role }
import ../helpers { level, open_design }
import ../png { Picture, read_png }
import ../rules/design { Design, Face, sample }

with test_tabs

data Placed { character: Text, box: List<(F64, F64)> }
data Exported { font: Text, letters: List<Placed> }
Exported is Json

fn download(tab: BrowserTab, item: Str) -> List<u8> {
  before = tab.downloads().size
  tab.click("Export")
  tab.click(role(:menuitem, item))
  expect becomes_true(10s, () => tab.downloads().size > before)
  tab.downloads()[before].body
}

// How far inside each side of a box the middle of a pixel is.
fn depths(box: [(F64, F64)], x: Int, y: Int) -> List<F64> {
  List.filled_by(box.size, i => {
    ((x1, y1), (x2, y2)) = (box[i], box[(i + 1) % box.size])
    ((x2 - x1) * (F64(y) + 0.5 - y1) - (y2 - y1) * (F64(x) + 0.5 - x1)) / (x2 - x1).hypot(y2 - y1)
  })
}

fn inked_pixels(picture: Picture) -> List<(Int, Int)> {
  var inked = List<(Int, Int)>()
  for y in 0..picture.height {
    for x in 0..picture.width {
      if picture.pixel(x, y)[3] > 0 { inked.push((x, y)) }
    }
  }

  inked
}

test "every painted pixel is in one exported box, and each box has ink near all of its sides" {
  set_time_limit(120s)
  characters = ["Ǻ", "j", "f", "e\u{323}\u{302}", " ", "W", "👍🏽", "Ж", "Q\u{303}\u{301}", "ÿ", "!"]
  face = each(Face.poster, Face.slab)
  outline = if face == :poster { 12 } else { 0 }
  tab = open_design(Design { ..sample, text: characters.join(""), face, outline })
  exported = json.decode<Exported>(download(tab, "Positions and angles as JSON"))
  expect exported.font == face.font_name
  expect exported.letters.map(letter => letter.character) == characters.map(it => Text(it))

  boxes = exported.letters.map(letter => letter.box).filter(box => box.size == 4)
  expect boxes.size == 10
  var nearest = List.filled(boxes.size, [999.0; 4])
  for (x, y) in inked_pixels(read_png(download(tab, "Letters alone as PNG"))) {
    owner = boxes.find_where(box => depths(box, x, y).all(depth => depth >= 0.0))
      else panic("the ink at ({x}, {y}) is outside every box")
    for side, depth in depths(boxes[owner], x, y) {
      nearest[owner][side] = min(nearest[owner][side], depth)
    }
  }

  // An emoji has no outline, and has a margin of its own.
  nearest.remove(5)
  expect nearest.all(sides => sides.all(depth => depth < 4.0))
}

test "the thumbnail has the picture and the letters, and no badge" {
  set_time_limit(120s)
  tab = open_design(Design { ..level, text: "I", areas: sample.areas[2..] })
  picture = read_png(download(tab, "Thumbnail as PNG"))
  expect (picture.width, picture.height) == (1280, 720)
  expect picture.pixel(600, 340) == [0xff, 0xe8, 0x3d, 0xff]

  // The cook's jacket is white, and the corner is purple.
  expect picture.pixel(500, 700) == [0xff, 0xff, 0xff, 0xff]
  expect picture.pixel(1184, 640)[0] > 80
}
