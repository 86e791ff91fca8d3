// The accepted layouts of all of a headline's lines. `compose` alone can make a Composition, so
// whatever is painted or exported has no line on top of another.
import ./layout { Layout, collides }
import ./letter { Letter }
import ./shape { are_apart }

// A blank line has no layout.
pub type Composition { pub readonly layouts: List<Layout?> }
  claim are_lines_apart(@layouts)

// Whether every box is apart from every box of the lines before its own.
pub spec fn are_lines_apart(layouts: [Layout?]) -> Bool {
  every i, later in layouts {
    every j in 0..i {
      if later is some(one) and layouts[j] is some(other) {
        are_all_apart(one.letters, other.letters)
      }
    }
  }
}

spec fn are_all_apart(letters: [Letter], others: [Letter]) -> Bool {
  every letter in letters {
    every other in others {
      if letter.box is some(box) and other.box is some(other_box) { are_apart(box, other_box) }
    }
  }
}

pub fn compose(layouts: [Layout?]) -> Composition? {
  claim (result is not none) == are_lines_apart(layouts)
  claim if result is some(composition) { identical(composition.layouts, layouts) }

  for i, later in layouts {
    for j in 0..i {
      if later is some(one) and layouts[j] is some(other) and overlap(one, other) { return none }
    }
  }

  Composition { layouts }
}

fn overlap(one: Layout, other: Layout) -> Bool {
  claim result == not are_all_apart(one.letters, other.letters)

  one.letters.any(letter => collides(letter, other.letters))
}
