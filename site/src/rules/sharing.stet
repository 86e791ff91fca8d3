// Shares the room among lines that would collide if each were set alone. It only proposes, and
// layout.stet and composition.stet check the answer.
import ./fit { min_size }
import ./layout { Layout, collides }
import ./letter { Brief, Letter }
import ./spacing { Setter }

// One line's letters at some size. It has none while it's waiting to be placed.
pub data Placing { size: Int, letters: List<Letter> = [] }

// Makes the smallest line as large as it can. `lines` are as each is set alone.
pub fn evenly(lines: [Layout]) -> List<Placing>? {
  raised(lines, lines.map(_ => Placing { size: min_size - 1 }), groups(lines.size)[0])
}

// Lets the lines grow that can, without shrinking any, and then centers them.
pub fn grown(lines: [Layout], take placings: List<Placing>) -> List<Placing> {
  var stuck = List<Size>()
  for group in groups(lines.size)[1..] {
    if group.any(i => stuck.has(i)) { continue }
    if group.first_where(i => not can_grow(lines, placings, i)) is some(i) {
      stuck.push(i)
    } else if raised(lines, placings, group) is some(larger) {
      placings = larger
    }
  }

  centered(lines, placings)
}

// A size that has no room costs the most to try, so this tries only the next one and the largest.
fn can_grow(lines: [Layout], placings: [Placing], line: Size) -> Bool {
  (next, largest) = (placings[line].size + 1, lines[line].size)
  next <= largest
    and [next, largest].any(level => at_level(lines, copy placings, [line], level) is not none)
}

// Two lines grow together before either does alone, so that neither takes all that's left.
table groups(lines: Size) -> List<List<Size>> {
  2    => [[0, 1], [0], [1]]
  3    => [[0, 1, 2], [0, 1], [1, 2], [0, 2], [0], [1], [2]]
  else => panic("only two or three lines can collide")
}

// Brings a group of lines up to the highest level that leaves room for all. It comes down in steps
// of an eighth, since a level can fit though a lower one doesn't, and then halves the last step.
fn raised(lines: [Layout], placings: [Placing], group: [Size]) -> List<Placing>? {
  var reached = group.map(i => placings[i].size).min() else panic("a group has a line")
  var level = group.map(i => lines[i].size).max() else panic("a group has a line")
  var best: List<Placing>? = none, too_high = level + 1
  while level > reached {
    match at_level(lines, copy placings, group, level) {
      some(found) => (best, reached) = (found, level)
      none => too_high = level
    }

    level = max(too_high - too_high / 8, (reached + too_high) / 2)
  }

  best
}

// No line shrinks, or gets larger than it is alone. Those outside the group move only if they must.
fn at_level(
  lines: [Layout],
  take placings: List<Placing>,
  group: [Size],
  level: Int,
) -> List<Placing>? {
  for i in group {
    placings[i] = Placing { size: max(placings[i].size, min(level, lines[i].size)) }
  }

  if group.size < lines.size and place(lines, edit placings, group) { return placings }
  for edit placing in placings { placing.letters = [] }

  // When three lines have no room, two of them usually have none, which is far quicker to find.
  for pair in groups(lines.size)[1..] {
    if pair.size != 2 or not pair.any(i => group.has(i)) { continue }
    var trial = copy placings
    if not place(lines, edit trial, pair) { return none }
  }

  if place(lines, edit placings, groups(lines.size)[0]) { placings } else { none }
}

// Tries the waiting lines in every order, each at the start, the end and the middle of the room
// that it finds.
fn place(lines: [Layout], edit placings: List<Placing>, waiting: [Size]) -> Bool {
  for next in waiting {
    brief = among(lines[next].brief, placings)
    setter = Setter(brief, placings[next].size)
    rest = waiting.filter(i => i != next)

    // Going later would only leave this line less room.
    earliest = whole_from(setter, 0.0) else return false
    placings[next].letters = earliest
    if place(lines, edit placings, rest) { return true }

    placings[next].letters = latest(setter, earliest)
    (early, late) = (start_of(setter, earliest), start_of(setter, placings[next].letters))
    if late - early >= 1.0 and place(lines, edit placings, rest) { return true }

    if late - early >= 8.0 and whole_from(setter, (early + late) / 2.0) is some(middle) {
      placings[next].letters = middle
      if place(lines, edit placings, rest) { return true }
    }

    placings[next].letters = []
  }

  waiting.is_empty()
}

// A line keeps off the letters of others just as it keeps off the areas.
fn among(brief: Brief, others: [Placing]) -> Brief {
  brief.avoiding(others.flat_map(other => other.letters))
}

fn whole_from(setter: Setter, start: F64, last_start: F64 = F64.infinity()) -> List<Letter>? {
  letters = setter.draft(needs_all: true, start: start, last_start: last_start).letters
  if letters.size == setter.gaps.size { letters } else { none }
}

fn start_of(setter: Setter, letters: [Letter]) -> F64 { letters[0].along - setter.gaps[0] }

// Moves a line about as far along its curve as it will go, to within 2 pixels.
fn latest(setter: Setter, take letters: List<Letter>) -> List<Letter> {
  var late = (setter.brief.curve.length() - setter.length_from(0)).floor()
  if whole_from(setter, late) is some(at_the_end) { return at_the_end }
  while late - start_of(setter, letters) > 2.0 {
    middle = (start_of(setter, letters) + late) / 2.0
    match whole_from(setter, middle, last_start: late) {
      some(later) => letters = later
      none => late = middle
    }
  }

  letters
}

// If they can, the lines stand where each would alone at its size. Otherwise each moves to the
// middle of the room that the others leave.
fn centered(lines: [Layout], take placings: List<Placing>) -> List<Placing> {
  apart = List.filled_by(lines.size, i => in_the_middle(lines[i].brief, placings[i]))
  if are_clear(apart) { return apart }
  for i in 0..lines.size {
    others = placings[..i] + placings[i + 1..]
    placings[i] = in_the_middle(among(lines[i].brief, others), placings[i])
  }

  placings
}

// A draft goes in steps, so it can miss a tight place. The line then stays where it is.
fn in_the_middle(brief: Brief, placing: Placing) -> Placing {
  letters = Setter(brief, placing.size).centered_whole() else return placing
  Placing { size: placing.size, letters }
}

fn are_clear(placings: [Placing]) -> Bool {
  for i, placing in placings {
    earlier = placings[..i].flat_map(other => other.letters)
    if placing.letters.any(letter => collides(letter, earlier)) { return false }
  }

  true
}
