// Finds where each letter goes at one size. layout.stet checks the answer, so the claims here are
// only for "Won't fit" to be true.
import ./headline { Span, are_consecutive }
import ./layout { are_parted, collides, has_room, is_sound_start }
import ./letter { Brief, Letter }
import ./room { has_plain_room, is_plainly_clear, plain_along, plain_gap, plain_gaps, plain_length }

// A letter is nudged along until it's clear of the others, but if that would tear its word apart,
// the whole word is moved on instead. The two steps are in ems.
const nudge = 0.015
const max_nudges = 30
pub const word_step = 0.08

// The pixels between the places from which a headline is tried in one piece, as a last resort, and
// more such places than any path has.
pub const start_step = 4
pub const max_steps = 1_000_000

// The ems that are left between two boxes on a straight line, so that a slight bend needs no nudge.
const clearance = 0.025

// A brief at one size. `gaps[i]` is how far letter i would be from the one before on a straight
// line.
pub type Setter {
  pub readonly brief: read Brief,
  pub readonly size: Size,
  pub readonly gaps: List<F64>,
}
  claim @gaps.size == @brief.headline.glyphs.size
  claim every i, gap in @gaps { identical(gap, plain_gap(@brief, @size, i)) }

// The letters that were placed, in runs. A run ends where a word had to jump on.
pub data Draft { letters: List<Letter> = [], runs: List<Span> = [] }

pub fn Setter.new(brief: Brief, size: Size) -> Setter {
  claim identical(result.brief, brief) and result.size == size

  gaps = List.filled_by(brief.headline.glyphs.size, i => straight_gap(brief, size, i))
  Setter { brief, size, gaps }
}

// The first letter's gap is from the start of the curve.
fn straight_gap(brief: Brief, size: Size, index: Size) -> F64 {
  require index < brief.headline.glyphs.size
  claim identical(result, plain_gap(brief, size, index))

  glyph = brief.headline.glyphs[index]
  if not glyph.is_seen() { return 0.0 }
  before = brief.headline.seen_before(index) else return glyph.metrics.advance / 2.0 * F64(size)
  ems = (before.metrics.advance + glyph.metrics.advance) / 2.0 + brief.tracking
  gap = max(ems + brief.outline, clearance) * F64(size)
  shadow = brief.shadow_offset(size)
  match (brief.extent(before, size), brief.extent(glyph, size)) {
    (some(left), some(right)) => max(gap, left.right + shadow - right.left + clearance * F64(size))
    // A space starts where the shadow ends, or the shadow would run two words together.
    (some(_), none) => gap + shadow
    else => gap
  }
}

// The least length of curve that the letters from `index` on need, after the one before them.
pub fn Setter.length_from(self, index: Size) -> F64 {
  claim if index == 0 { identical(result, plain_length(@brief, @size)) }

  prove if index == 0 {
    identical(@gaps[index..].sum(), plain_gaps(@brief, @size).sum())
  }

  last_advance = @brief.headline.seen_before(@gaps.size)?.metrics.advance else 0.0
  @gaps[index..].sum() + last_advance / 2.0 * F64(@size)
}

// Places the words as early as they'll go, and stops at the first that has no room. With
// `needs_all`, it stops as soon as the rest of the headline can't fit, which is much quicker. The
// headline has to begin between `start` and `last_start`.
pub fn Setter.draft(
  self,
  needs_all: Bool,
  start: F64 = 0.0,
  last_start: F64 = F64.infinity(),
) -> Draft {
  claim is_sound_start(result.letters, @brief, @size)

  var draft = Draft {}
  spans = @unbroken_spans()
  for done, word in spans {
    invariant draft.letters.size == if done == 0 { 0 } else { spans[done - 1].end }

    needed = @length_from(word.start) - (if needs_all { 0.0 } else { @gaps[word.end..].sum() })
    var latest = @brief.curve.length() - needed
    if done == 0 { latest = min(latest, last_start) }
    if not @add_word(edit draft, word, start, latest) { break }
  }

  draft
}

// The whole headline in one run, from the first place where it has room. `draft` can miss this,
// since a word that it sets early may be in the way of a later one.
pub fn Setter.in_one_piece(self) -> List<Letter>? {
  require @gaps.size > 0
  claim if result is some(letters) {
    letters.size == @gaps.size and is_sound_start(letters, @brief, @size)
  }

  claim if result is none {
    every step in 0..max_steps { not has_plain_room(@brief, @size, F64(step * start_step)) }
  }

  latest = @brief.curve.length() - @length_from(0)
  for step in 0..max_steps {
    // `set` never misses a place with plain room, so none of those that it has refused had any.
    invariant every tried in 0..step { not has_plain_room(@brief, @size, F64(tried * start_step)) }

    start = F64(step * start_step)
    if not (start <= latest) { break }
    if @set(Span { start: 0, end: @gaps.size }, start, []) is some(letters) { return letters }
  }

  none
}

pub fn Setter.unbroken_spans(self) -> List<Span> {
  claim are_consecutive(result, @gaps.size)

  if @brief.may_jump { @brief.headline.words() } else { [Span { start: 0, end: @gaps.size }] }
}

fn Setter.add_word(self, edit draft: Draft, word: Span, start: F64, latest: F64) -> Bool {
  proved require is_sound_start(draft.letters, @brief, @size)
  proved require draft.letters.size == word.start <= word.end <= @gaps.size
  claim is_sound_start(draft.letters, @brief, @size)
  claim if result { draft.letters.size == word.end }

  earliest = draft.letters.last()?.along else start
  var from = earliest
  while from <= latest {
    if @set(word, from, draft.letters) is some(letters) {
      draft.letters.extend(letters)
      if from > earliest or draft.runs.is_empty() { draft.runs.push(word) }
      draft.runs[draft.runs.size - 1].end = word.end
      return true
    }

    from += word_step * F64(@size)
  }

  false
}

// Sets some letters one after another, as if the one before them were at `from`.
fn Setter.set(self, span: Span, from: F64, others: [Letter]) -> List<Letter>? {
  spec is_next = others.size == span.start <= span.end and is_sound_start(others, @brief, @size)
  claim if result is some(letters) and is_next {
    letters.size == span.end - span.start and is_sound_start(others + letters, @brief, @size)
  }

  spec is_plain = others.is_empty()
    and span.start == 0
    and span.end == @gaps.size
    and has_plain_room(@brief, @size, from)
  claim if is_plain { result is not none }

  var letters = List<Letter>(), along = from
  for index in span.start..span.end {
    invariant letters.size == index - span.start
    invariant if is_plain {
      identical(along, if index == 0 { from } else { plain_along(@brief, @size, from, index - 1) })
        and every j, placed in letters {
          identical(placed, @brief.letter(j, @size, plain_along(@brief, @size, from, j)))
        }
    }

    prove if is_plain {
      is_plainly_clear(@brief, @size, from, index)
        and identical(along + @gaps[index], plain_along(@brief, @size, from, index))
    }

    prove if is_plain { @is_clear_at(index, along + @gaps[index], letters, others) }
    letter = try @first_clear(index, along + @gaps[index], letters, others)

    // A space has no box, so a narrow area could come between two words without a jump.
    if @brief.headline.joined_to(index) is some(before)
        and are_parted(letters[before - span.start], letter, @brief) {
      return none
    }

    along = letter.along
    letters.push(letter)
  }

  letters
}

// Opens the spacing before a letter, by as little as will keep it off the others.
fn Setter.first_clear(
  self,
  index: Size,
  from: F64,
  neighbors: [Letter],
  others: [Letter],
) -> Letter? {
  claim if result is some(letter) {
    index < @gaps.size
      and identical(letter, @brief.letter(index, @size, letter.along))
      and letter.along <= @brief.curve.length()
      and @is_in_turn(index, letter.along, neighbors, others)
      and has_room(letter, @brief)
      and not collides(letter, neighbors)
      and not collides(letter, others)
  }

  claim if @is_clear_at(index, from, neighbors, others) {
    result is some(letter) and identical(letter.along, from)
  }

  var along = from
  for nudges in 0..=max_nudges {
    invariant if @is_clear_at(index, from, neighbors, others) {
      nudges == 0 and identical(along, from)
    }

    if not (along <= @brief.curve.length()) { return none }
    letter = @brief.letter(index, @size, along)
    if not has_room(letter, @brief) { return none }
    is_clear = not collides(letter, neighbors) and not collides(letter, others)
    if is_clear
        and @is_in_turn(index, along, neighbors, others)
        and @keeps_its_space(index, along, neighbors, others) {
      return letter
    }

    along += nudge * F64(@size)
  }

  none
}

spec fn Setter.is_clear_at(
  self,
  index: Size,
  along: F64,
  neighbors: [Letter],
  others: [Letter],
) -> Bool {
  if index >= @gaps.size { return false }
  letter = @brief.letter(index, @size, along)
  0.0 <= along <= @brief.curve.length()
    and has_room(letter, @brief)
    and not collides(letter, neighbors)
    and not collides(letter, others)
    and @is_in_turn(index, along, neighbors, others)
    and @keeps_its_space(index, along, neighbors, others)
}

// Whether a letter would be on the curve, and after the one before it.
fn Setter.is_in_turn(self, index: Size, along: F64, neighbors: [Letter], others: [Letter]) -> Bool {
  require index < @gaps.size

  before = neighbors.last() else others.get(index - 1) else return 0.0 <= along
  @brief.headline.follows(index, before.along, along)
}

// The inside of a bend would squeeze a space shut, and run two words together. So a word's first
// letter has to be clear even if it's slid back over most of the space before it.
fn Setter.keeps_its_space(
  self,
  index: Size,
  along: F64,
  neighbors: [Letter],
  others: [Letter],
) -> Bool {
  if @brief.headline.glyphs[index].metrics.ink is none { return true }
  before = @brief.headline.seen_before(index)?.metrics else return true
  if before.ink is not none { return true }
  slid_back = @brief.letter(index, @size, along - 0.8 * before.advance * F64(@size))
  not collides(slid_back, neighbors) and not collides(slid_back, others)
}

// The whole headline, in the middle of the room that it has.
pub fn Setter.centered_whole(self) -> List<Letter>? {
  var draft = @draft(needs_all: true)
  if draft.letters.size != @gaps.size { return none }
  @center(edit draft)
  draft.letters
}

// Moves each run of a finished draft to the middle of the room that it has.
pub fn Setter.center(self, edit draft: Draft) {
  for run in reverse copy draft.runs {
    for i, letter in @centered(run, draft.letters) { draft.letters[run.start + i] = letter }
  }
}

fn Setter.centered(self, run: Span, letters: [Letter]) -> List<Letter> {
  others = letters[..run.start] + letters[run.end..]
  latest = if run.end < letters.size {
    letters[run.end].along - @gaps[run.end]
  } else {
    @brief.curve.length() - @length_from(run.end)
  }

  var choices: List<List<Letter>> = [letters[run.start..run.end]]

  // Starting from a blank would round differently, and could tip a tie.
  first = run.start
    + (letters[run.start..].find_where(letter => letter.box is not none)
      else panic("a run has ink"))
  var from = letters[first].along - @gaps[first]
  loop {
    from += word_step * F64(@size)
    moved = @set(run, from, others) else break

    // The next run jumped in these same steps, so a tie is common, and rounding mustn't decide it.
    if moved[moved.size - 1].along > latest + 0.001 { break }
    choices.push(moved)
  }

  choices[(choices.size - 1) / 2]
}
