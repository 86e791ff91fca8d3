// What it means for a headline to have plain room on its path. It's only for claims, and is written
// apart from the search in spacing.stet, so that a slip there can't change it.
import ./layout { are_parted, has_room }
import ./letter { Brief, Letter }
import ./shape { are_apart }

// Whether the headline breaks no rule when it's set in one piece, `start` pixels along the path,
// with the spacing that it would have on a straight line.
pub spec fn has_plain_room(brief: Brief, size: Size, start: F64) -> Bool {
  start <= brief.curve.length() - plain_length(brief, size)
    and every i in 0..brief.headline.glyphs.size { is_plainly_clear(brief, size, start, i) }
}

pub spec fn is_plainly_clear(brief: Brief, size: Size, start: F64, index: Size) -> Bool {
  require index < brief.headline.glyphs.size

  along = plain_along(brief, size, start, index)
  letter = brief.letter(index, size, along)
  0.0 <= along <= brief.curve.length()
    and has_room(letter, brief)
    and (index == 0 or follows_clearly(brief, size, start, index))
    and if brief.headline.joined_to(index) is some(j) {
      not are_parted(brief.letter(j, size, plain_along(brief, size, start, j)), letter, brief)
    }
}

spec fn follows_clearly(brief: Brief, size: Size, start: F64, index: Size) -> Bool {
  require 0 < index < brief.headline.glyphs.size

  along = plain_along(brief, size, start, index)
  letter = brief.letter(index, size, along)

  // A bend mustn't squeeze a space to less than four fifths of its width.
  before = brief.headline.seen_before(index)?.metrics
  follows_space = before is some(it) and it.ink is none
  slid_back = brief.letter(index, size, along - 0.8 * (before?.advance else 0.0) * F64(size))
  is_in_turn = brief.headline.follows(index, plain_along(brief, size, start, index - 1), along)
  is_in_turn and every j in 0..index {
    other = brief.letter(j, size, plain_along(brief, size, start, j))
    are_boxes_apart(letter, other) and (not follows_space or are_boxes_apart(slid_back, other))
  }
}

spec fn are_boxes_apart(a: Letter, b: Letter) -> Bool {
  if a.box is some(one) and b.box is some(other) { are_apart(one, other) } else { true }
}

pub spec fn plain_along(brief: Brief, size: Size, start: F64, index: Size) -> F64 {
  require index < brief.headline.glyphs.size

  before = if index == 0 { start } else { plain_along(brief, size, start, index - 1) }
  before + plain_gap(brief, size, index)
}

pub spec fn plain_length(brief: Brief, size: Size) -> F64 {
  last = brief.headline.seen_before(brief.headline.glyphs.size)
  plain_gaps(brief, size).sum() + (last?.metrics.advance else 0.0) / 2.0 * F64(size)
}

pub spec fn plain_gaps(brief: Brief, size: Size) -> List<F64> {
  range_list(0, brief.headline.glyphs.size)
    .map(i => if 0 <= i < brief.headline.glyphs.size { plain_gap(brief, size, i) } else { 0.0 })
}

// From the middle of the character before, or else from the start. It's the font's own spacing with
// the tracking and the outline added, but always leaves a fortieth of an em between two level
// boxes, and starts a space after the shadow. A character that isn't seen takes no room, and the
// others are spaced as if it weren't there.
pub spec fn plain_gap(brief: Brief, size: Size, index: Size) -> F64 {
  require index < brief.headline.glyphs.size

  em = F64(size)
  this = brief.headline.glyphs[index].metrics
  if this.ink is none and not (this.advance > 0.0) { return 0.0 }
  before = brief.headline.seen_before(index)?.metrics else return this.advance / 2.0 * em
  by_font = max((before.advance + this.advance) / 2.0 + brief.tracking + brief.outline, 0.025) * em
  left = before.ink else return by_font
  right = this.ink else return by_font + brief.shadow * em
  margin = brief.outline * em + 1.0
  max(
    by_font,
    (left.right * em + margin + brief.shadow * em) - (right.left * em - margin) + 0.025 * em,
  )
}
