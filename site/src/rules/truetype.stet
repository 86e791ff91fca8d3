// Just enough of a TrueType writer to make the ruler's probe, and odd fonts for the tests.

// A character that's drawn as one polygon, or not at all. The sizes are in thousandths of an em,
// with y pointing up.
pub data Drawing { character: Char, advance: Int, points: List<(Int, Int)> = [] }

pub fn bar(left: Int, bottom: Int, right: Int, top: Int) -> List<(Int, Int)> {
  [(left, bottom), (left, top), (right, top), (right, bottom)]
}

// `stand_in` is what's drawn for a character that no font has.
pub fn font_file(unsorted: [Drawing], stand_in: [(Int, Int)] = []) -> List<u8> {
  drawings = [Drawing { character: '\u{0}', advance: 500, points: stand_in }]
    + unsorted.sorted_by(it => it.character)
  var outlines = List<u8>(), offsets = longs([0]), widths = List<u8>(), ranges = List<u8>()
  for number, drawing in drawings {
    outlines.extend(outline_of(drawing.points))
    offsets.extend(longs([outlines.size]))
    widths.extend(words([drawing.advance, drawing.points.map(it => it.0).min() else 0]))
    if number > 0 {
      ranges.extend(longs([Int(drawing.character), Int(drawing.character), number]))
    }
  }

  count = drawings.size
  with_directory([
    (
      "OS/2",
      words([1, 500, 400, 5]) + zeros(56) + words([32, 0xffff, 800, -200, 0, 800, 200]) + zeros(8),
    ),
    ("cmap", words([0, 1, 3, 10, 0, 12, 12, 0]) + longs([16 + ranges.size, 0, count - 1]) + ranges),
    ("glyf", outlines),
    (
      "head",
      longs([0x10000, 0, 0, 0x5f0f3cf5])
        + words([0, 1000])
        + zeros(16)
        + words([-2000, -2000, 2000, 2000, 0, 8, 2, 1, 0]),
    ),
    ("hhea", words([1, 0, 800, -200, 0, 2000, 0, 0, 0, 1]) + zeros(14) + words([count])),
    ("hmtx", widths),
    ("loca", offsets),
    ("maxp", words([1, 0, count, 16, 1, 0, 0, 1]) + zeros(16)),
    ("name", words([0, 0, 6])),
    ("post", words([3]) + zeros(30)),
  ])
}

fn outline_of(points: [(Int, Int)]) -> List<u8> {
  if points.is_empty() { return [] }
  (xs, ys) = (points.map(it => it.0), points.map(it => it.1))
  bounds = [xs.min(), ys.min(), xs.max(), ys.max()].map(it => it else 0)
  on_curve = List.filled(points.size, u8(1))
  padded(words([1] + bounds + [points.size - 1, 0]) + on_curve + steps(xs) + steps(ys))
}

fn steps(values: [Int]) -> List<u8> {
  words(List.filled_by(values.size, i => values[i] - if i == 0 { 0 } else { values[i - 1] }))
}

// A browser doesn't look at the checksums.
fn with_directory(tables: [(Text, List<u8>)]) -> List<u8> {
  var directory = words([1, 0, tables.size, 128, 3, 16 * tables.size - 128]), body = List<u8>()
  for (tag, contents) in tables {
    directory.extend(tag)
    directory.extend(longs([0, 12 + 16 * tables.size + body.size, contents.size]))
    body.extend(padded(contents))
  }

  directory + body
}

fn padded(bytes: [u8]) -> List<u8> { bytes + zeros((-bytes.size).floor_mod(4)) }
fn zeros(count: Int) -> List<u8> { List.filled(count, u8(0)) }
fn words(numbers: [Int]) -> List<u8> { numbers.flat_map(n => [u8.wrap(n >> 8), u8.wrap(n)]) }
fn longs(numbers: [Int]) -> List<u8> { words(numbers.flat_map(n => [n >> 16, n])) }
