// An accepted layout. The search in fit.stet only proposes, and `accept` alone can make a Layout,
// so whatever is painted or exported keeps the rules that are claimed here.
import ./area { is_in_frame }
import ./headline { characters, is_blank }
import ./letter { Brief, Letter }
import ./shape { Shape, are_apart }

pub type Layout {
  pub readonly brief: Brief,
  pub readonly size: Int,
  pub readonly letters: List<Letter>,
}
  // Every character is placed once and in order, so nothing of the headline is cut.
  claim @letters.map(letter => letter.text) == characters(@brief.headline.text)
  claim @letters.map(letter => letter.text).join("") == @brief.headline.text
  claim are_in_order(@letters, @brief)
  // They run from left to right, so there's no letter that should run the other way.
  claim @brief.headline.is_left_to_right()
  // Each one stands on the curve, and has the box that goes with its position and angle.
  claim every i, letter in @letters { identical(letter, @brief.letter(i, @size, letter.along)) }
  claim every letter in @letters { letter.stands_on(@brief.curve) }
  claim every i, letter in @letters {
    letter.has_box_round(
      @brief.headline.glyphs[i].metrics.ink,
      @size,
      @brief.outline,
      @brief.shadow,
    )
  }
  // Only a space, or the like, goes without a box.
  claim every letter in @letters { letter.box is not none or is_blank(letter.text) }
  // No box overlaps another or a blocked area, or leaves the frame.
  claim are_clear(@letters, @brief)

spec fn are_in_order(letters: [Letter], brief: Brief) -> Bool {
  letters.size <= brief.headline.glyphs.size
    and (every letter in letters { 0.0 <= letter.along <= brief.curve.length() })
    and (every i in 1..letters.size {
      glyphs = brief.headline.glyphs
      if glyphs[i].is_seen() and glyphs[..i].any(glyph => glyph.is_seen()) {
        letters[i - 1].along < letters[i].along
      } else {
        letters[i - 1].along <= letters[i].along
      }
    })
}

spec fn are_clear(letters: [Letter], brief: Brief) -> Bool {
  every i, letter in letters {
    if letter.box is some(box) {
      is_in_frame(box)
        and (every area in brief.blocked { are_apart(box, area) })
        and (every j in 0..i {
          if letters[j].box is some(other) { are_apart(box, other) }
        })
    }
  }
}

// Whether these are the headline's first letters, set so that they break no rule.
pub spec fn is_sound_start(letters: [Letter], brief: Brief, size: Int) -> Bool {
  letters.size <= brief.headline.glyphs.size
    and (every i, letter in letters { identical(letter, brief.letter(i, size, letter.along)) })
    and are_in_order(letters, brief)
    and are_clear(letters, brief)
}

// Sets each character at its distance along the curve. It's refused only if that breaks a rule.
pub fn accept(brief: Brief, size: Int, distances: [F64]) -> Layout? {
  require distances.size == brief.headline.glyphs.size
  spec proposed = set_at(brief, size, distances)
  claim (result is not none)
    == (brief.headline.is_left_to_right()
      and brief.headline.is_all_drawn()
      and are_in_order(proposed, brief)
      and are_clear(proposed, brief))
  claim if result is some(layout) { identical(layout.brief, brief) and layout.size == size }

  if brief.headline.first_right_to_left() is not none { return none }
  if brief.headline.first_undrawn() is not none { return none }
  letters = set_at(brief, size, distances)
  if not check_order(letters, brief) or not check_boxes(letters, brief) { return none }

  Layout { brief, size, letters }
}

// No rule of a layout depends on the largest size that was allowed.
pub fn Layout.with_max_size(self, max_size: Int) -> Layout {
  claim identical(result.brief, Brief { ..@brief, max_size })
  claim result.size == @size and identical(result.letters, @letters)

  Layout { brief: Brief { ..@brief, max_size }, size: @size, letters: @letters }
}

fn set_at(brief: Brief, size: Int, distances: [F64]) -> List<Letter> {
  require distances.size == brief.headline.glyphs.size

  List.filled_by(distances.size, i => brief.letter(i, size, distances[i]))
}

fn check_order(letters: [Letter], brief: Brief) -> Bool {
  require letters.size <= brief.headline.glyphs.size
  claim result == are_in_order(letters, brief)

  for i, letter in letters {
    if not (0.0 <= letter.along <= brief.curve.length()) { return false }
    if i > 0 and not brief.headline.follows(i, letters[i - 1].along, letter.along) { return false }
  }

  true
}

fn check_boxes(letters: [Letter], brief: Brief) -> Bool {
  claim result == are_clear(letters, brief)

  for i, letter in letters {
    if not has_room(letter, brief) or collides(letter, letters[..i]) { return false }
  }

  true
}

// Whether a letter is inside the frame and outside every blocked area.
pub fn has_room(letter: Letter, brief: Brief) -> Bool {
  box = letter.box else return true
  is_in_frame(box) and brief.blocked.all(area => are_apart(box, area))
}

pub fn collides(letter: Letter, others: [Letter]) -> Bool {
  box = letter.box else return false
  others.any(other => other.box is some(other_box) and not are_apart(box, other_box))
}

// Whether a blocked area reaches into the gap from one letter's box to a later one's.
pub fn are_parted(first: Letter, second: Letter, brief: Brief) -> Bool {
  (some(left), some(right)) = (first.box, second.box) else return false
  gap = Shape { corners: [left.corners[1], right.corners[0], right.corners[3], left.corners[2]] }
  brief.blocked.any(area => not are_apart(gap, area))
}
