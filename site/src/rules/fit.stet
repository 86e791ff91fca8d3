// Finds a large size at which the whole headline fits, or says what doesn't.
import ./layout { Layout, accept, is_sound_start }
import ./letter { Brief, Letter }
import ./reason { Reason, Shortfall }
import ./room { has_plain_room }
import ./spacing { Setter, max_steps, start_step }

// Below this font size, in pixels, a headline can't be read even on a large preview.
pub const min_size = 28

// The search runs at each move of the pointer, so it has to have a limit.
pub const max_characters = 150

pub type Fit = blank | fitted(Layout) | unset(Reason)

pub fn Fit.is_problem(self) -> Bool { self is :unset(_) }

pub fn Fit.layout(self) -> Layout? {
  if self is :fitted(accepted) { accepted } else { none }
}

// The part that's placed really has room, something is left over, and together they're the
// headline.
spec fn is_shortfall_of(shortfall: Shortfall, brief: Brief) -> Bool {
  is_sound_start(shortfall.letters, brief, min_size)
    and shortfall.placed == shortfall.letters.map(letter => letter.text).join("")
    and not shortfall.left_over.is_empty()
    and shortfall.placed + shortfall.left_over == brief.headline.text
}

// If several reasons hold, it gives the one that comes first in Reason.
pub fn fit(brief: Brief) -> Fit {
  require brief.max_size >= min_size

  // A headline is either laid out whole, or reported with nothing missing.
  claim match result {
    :blank => brief.headline.is_all_blank()
    :fitted(layout) => identical(layout.brief, brief)
      and brief.headline.has_ink()
      and min_size <= layout.size <= brief.max_size
    :unset(:no_room(shortfall)) => is_shortfall_of(shortfall, brief)
    :unset(:too_long(count)) => count == brief.headline.glyphs.size and count > max_characters
    :unset(:undrawn(character)) => brief.headline.first_undrawn() == character
    :unset(:right_to_left(letter)) => brief.headline.first_right_to_left() == letter
    :unset(:crowded) => false
  }

  // Right-to-left text is refused as that, whatever else is wrong with it.
  claim (result is :unset(:right_to_left(_))) == not brief.headline.is_left_to_right()

  // It never says "Won't fit" of a headline that plainly has room at the smallest size.
  claim if result is :unset(:no_room(_)) {
    every step in 0..max_steps { not has_plain_room(brief, min_size, F64(step * start_step)) }
  }

  glyphs = brief.headline.glyphs
  if brief.headline.first_right_to_left() is some(letter) { return :unset(:right_to_left(letter)) }
  if brief.headline.first_undrawn() is some(character) { return :unset(:undrawn(character)) }
  if not brief.headline.has_ink() { return :blank }
  if glyphs.size > max_characters { return :unset(:too_long(glyphs.size)) }
  if largest_layout(brief) is some(layout) { return :fitted(layout) }

  // This draft gives up less readily than the search's, so it may just get to the end.
  setter = Setter(brief, min_size)
  letters = setter.draft(needs_all: false).letters
  if accept_whole(brief, min_size, letters) is some(layout) { return :fitted(layout) }
  if setter.in_one_piece() is some(whole) and accept_whole(brief, min_size, whole) is some(layout) {
    return :fitted(layout)
  }

  :unset(:no_room(shortfall(brief, letters)))
}

// A size can fit though a smaller one doesn't, so halving the range could miss the large ones. This
// comes down in steps of 4%, and once a size fits it tries those that it has just stepped over.
fn largest_layout(brief: Brief) -> Layout? {
  claim if result is some(layout) {
    identical(layout.brief, brief) and min_size <= layout.size <= brief.max_size
  }

  var size = brief.max_size, too_large = brief.max_size + 1
  while min_size <= size < too_large {
    if layout_at(brief, size) is some(found) {
      for larger in reverse size + 1..too_large {
        if layout_at(brief, larger) is some(better) { return better }
      }

      return found
    }

    too_large = size
    size = max(size - size / 25 - 1, min_size)
  }

  none
}

fn layout_at(brief: Brief, size: Int) -> Layout? {
  claim if result is some(layout) { identical(layout.brief, brief) and layout.size == size }

  accept_whole(brief, size, try Setter(brief, size).centered_whole())
}

pub fn accept_whole(brief: Brief, size: Int, letters: [Letter]) -> Layout? {
  claim if result is some(layout) { identical(layout.brief, brief) and layout.size == size }
  spec can_be_set = brief.headline.is_left_to_right() and brief.headline.is_all_drawn()
  claim if can_be_set and is_sound_start(letters, brief, size) {
    (result is none) == (letters.size < brief.headline.glyphs.size)
  }

  if letters.size != brief.headline.glyphs.size { return none }
  accept(brief, size, letters.map(letter => letter.along))
}

fn shortfall(brief: Brief, take letters: List<Letter>) -> Shortfall {
  proved require letters.size < brief.headline.glyphs.size
    and is_sound_start(letters, brief, min_size)
  claim is_shortfall_of(result, brief)

  texts = brief.headline.glyphs.map(glyph => glyph.text)
  (placed, left_over) = (texts[..letters.size].join(""), texts[letters.size..].join(""))
  prove letters.map(letter => letter.text) == texts[..letters.size]
  prove texts == texts[..letters.size] + texts[letters.size..]
  Shortfall { letters, placed, left_over }
}

// For each letter, how many pixels further it is from the one before than on a straight line.
pub fn opened_by(layout: Layout) -> List<F64> {
  gaps = Setter(layout.brief, layout.size).gaps
  List.filled_by(layout.letters.size, i => {
    if i == 0 { return 0.0 }
    (layout.letters[i].along - layout.letters[i - 1].along - gaps[i]).abs().round_to(1)
  })
}
