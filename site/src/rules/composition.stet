// The accepted layouts of all of a headline's lines. `compose` alone can make a Composition, so
// whatever is painted or exported has no line on top of another.
import ./layout { Layout, collides }
import ./letter { Letter }
import ./shape { Shape, apart_shapes_share_no_point, are_apart }

// A blank line has no layout.
pub type Composition { pub readonly layouts: List<Layout?> }
  claim are_lines_apart(@layouts)

// Whether every box is apart from every box of the lines before its own.
pub spec fn are_lines_apart(layouts: [Layout?]) -> Bool {
  every i, later in layouts {
    every j in 0..i {
      if later is some(one) and layouts[j] is some(other) {
        are_all_apart(one.letters, other.letters)
      }
    }
  }
}

spec fn are_all_apart(letters: [Letter], others: [Letter]) -> Bool {
  every letter in letters {
    every other in others {
      if letter.box is some(box) and other.box is some(other_box) { are_apart(box, other_box) }
    }
  }
}

pub fn compose(layouts: [Layout?]) -> Composition? {
  claim (result is not none) == are_lines_apart(layouts)
  claim if result is some(composition) { identical(composition.layouts, layouts) }

  for i, later in layouts {
    for j in 0..i {
      if later is some(one) and layouts[j] is some(other) and overlap(one, other) { return none }
    }
  }

  Composition { layouts }
}

fn overlap(one: Layout, other: Layout) -> Bool {
  claim result == not are_all_apart(one.letters, other.letters)

  one.letters.any(letter => collides(letter, other.letters))
}

// Each line that isn't blank, with its position among all the lines.
pub fn Composition.lines(self) -> List<(Size, Layout)> {
  var found = List<(Size, Layout)>()
  for i, line in @layouts { found.push((i, line else continue)) }
  found
}

// A letter, with the number of its line, counted from 1, and its font size.
pub data Entry { letter: Letter, line: Int, size: Int }

// Every letter once, line by line.
pub fn Composition.entries(self) -> List<Entry> {
  claim result.size == letter_count(@layouts)
  claim every i in 0..@layouts.size { has_line(result, @layouts, i) }
  claim result.map(entry => entry.letter.text).join("") == text_of(@layouts)

  var entries = List<Entry>()
  for i, line in @layouts {
    invariant entries.map(entry => entry.letter.text).join("") == text_of(@layouts[..i])

    layout = line else continue
    added = layout.letters.map(letter => Entry { letter, line: i + 1, size: layout.size })
    prove added.map(entry => entry.letter.text) == layout.letters.map(letter => letter.text)
    prove text_of(@layouts[..i + 1]) == text_of(@layouts[..i]) + layout.brief.headline.text
    spec before = entries.map(entry => entry.letter.text)
    entries.extend(added)
    prove entries.map(entry => entry.letter.text)
      == before + layout.letters.map(letter => letter.text)
  }

  entries
}

spec fn letter_count(layouts: [Layout?]) -> Int { layouts.sum(line => line?.letters.size else 0) }

pub spec fn text_of(layouts: [Layout?]) -> Text {
  layouts.map(line => line?.brief.headline.text else "").join("")
}

// Whether a line's letters are among the entries, just after those of the lines before it.
spec fn has_line(entries: [Entry], layouts: [Layout?], line: Size) -> Bool {
  require line < layouts.size

  layout = layouts[line] else return true
  start = letter_count(layouts[..line])
  start + layout.letters.size <= entries.size and every i, letter in layout.letters {
    identical(entries[start + i], Entry { letter, line: line + 1, size: layout.size })
  }
}

pub spec fn Composition.box_of(self, line: Size, letter: Size) -> Shape? {
  if line >= @layouts.size { return none }
  layout = try @layouts[line]
  if letter < layout.letters.size { layout.letters[letter].box } else { none }
}

// The harm that must never happen: two letters' boxes, on one line or on two, have a point in
// common. A letter is given by its line and its place in that, and a point by weights for the
// corners.
pub proof fn no_letter_is_on_another(
  composition: Composition,
  later: (Size, Size),
  earlier: (Size, Size),
  in_later: [Size],
  in_earlier: [Size],
) {
  require earlier.0 < later.0 or (earlier.0 == later.0 and earlier.1 < later.1)
  require in_later.size == 4, in_earlier.size == 4, in_later.sum() == in_earlier.sum() > 0
  claim if composition.box_of(later.0, later.1) is some(one)
      and composition.box_of(earlier.0, earlier.1) is some(other) {
    one.average(in_later) != other.average(in_earlier)
  }

  if composition.box_of(later.0, later.1) is some(one)
      and composition.box_of(earlier.0, earlier.1) is some(other) {
    apart_shapes_share_no_point(one, other, in_later, in_earlier)
  }
}
