// Fits all of a headline's lines together, or says which one can't be set.
import ./composition { Composition, are_lines_apart, compose }
import ./fit { Fit, accept_whole, fit, max_characters, min_size }
import ./layout { Layout }
import ./letter { Brief }
import ./reason { Reason }
import ./sharing { Placing }

// Lines that are clear of one another with this as their largest size are never refused.
const modest_size = 30

pub type Arrangement = blank | fitted(Composition) | refused(Refusal)

// The first line that can't be set, and why, which is what the verdict and the stage report. `fits`
// has how each line fares, for the guides and the tools. A headline that's too long is so in every
// line.
pub data Refusal { line: Size, reason: Reason, fits: List<Fit> }

pub fn Arrangement.refusal(self) -> read Refusal? {
  if self is :refused(refusal) { refusal } else { none }
}

// What to blame, other than the room, when a tool finds no paths for these lines. It needn't be the
// refusal's own reason, which may be of another line, or of a path that the tool would replace.
pub fn Refusal.first_flaw(self, lines: [Size]) -> Reason? {
  for line in lines {
    if @fits[line] is :unset(reason) and reason.is_flaw() { return reason }
  }

  none
}

// Whether each line is laid out whole, within its sizes, or else is blank.
pub spec fn are_layouts_of(layouts: [Layout?], briefs: [Brief]) -> Bool {
  layouts.size == briefs.size and every i, brief in briefs {
    match layouts[i] {
      some(layout) => identical(layout.brief, brief)
        and brief.headline.has_ink()
        and min_size <= layout.size <= brief.max_size
      none => brief.headline.is_all_blank()
    }
  }
}

// Whether the lines all have room, and are clear of one another, when each is set by itself.
spec fn are_clear_alone(briefs: [Brief]) -> Bool {
  briefs.all(brief => not fit(brief).is_problem())
    and are_lines_apart(briefs.map(brief => fit(brief).layout()))
}

spec fn fit_at_30(brief: Brief) -> Fit { fit(Brief { ..brief, max_size: 30 }) }

spec fn are_clear_at_30(briefs: [Brief]) -> Bool {
  briefs.all(brief => not fit_at_30(brief).is_problem())
    and are_lines_apart(briefs.map(brief => fit_at_30(brief).layout()))
}

spec fn Refusal.is_true_of(self, briefs: [Brief]) -> Bool {
  @line < briefs.size == @fits.size and match @reason {
    :too_long(count) => count == character_count(briefs) and count > max_characters
    :crowded => @line > 0
    else => identical(fit(briefs[@line]), :unset(@reason))
      and identical(@fits[@line], :unset(@reason))
      and @fits[..@line].all(earlier => not earlier.is_problem())
  }
}

// The reason that wins is the first of these:
// 1. The headline is too long, as `fits_unless_too_long` has it.
// 2. A line has a problem of its own, and is the first that does.
// 3. A line is crowded by those before it.
pub fn arrange(briefs: [Brief]) -> Arrangement {
  require briefs.all(brief => brief.max_size >= modest_size)

  // Every line is laid out whole, or else the first that can't be is named, with its own reason.
  claim match result {
    :blank => briefs.all(brief => brief.headline.is_all_blank())
    :fitted(composition) =>
      are_layouts_of(composition.layouts, briefs) and character_count(briefs) <= max_characters
    :refused(refusal) => refusal.is_true_of(briefs)
  }

  // Lines that are clear of one another when each is set alone are set just like that.
  claim if are_clear_alone(briefs) {
    match result {
      :fitted(composition) =>
        identical(composition.layouts, briefs.map(brief => fit(brief).layout()))
      :blank => true
      :refused(refusal) => refusal.reason is :too_long(_)
    }
  }

  // It never says "Won't fit" of lines that would be clear with a largest size of 30.
  tested claim if briefs.size > 1 and are_clear_at_30(briefs) {
    result.refusal()?.reason is none | some(:too_long(_))
  }

  if briefs.all(brief => can_be_spelled(brief) and not brief.headline.has_ink()) { return :blank }
  fits = fits_unless_too_long(briefs) else {
    reason = Reason.too_long(character_count(briefs))
    return :refused(Refusal { line: 0, reason, fits: briefs.map(_ => Fit.unset(reason)) })
  }

  alone = fits.map(it => it.layout())
  prove if are_clear_alone(briefs) { identical(alone, briefs.map(brief => fit(brief).layout())) }
  if first_problem(fits) is some((line, reason)) {
    shown = with_layouts(fits, together(alone)?.layouts else alone)
    return :refused(Refusal { line, reason, fits: shown })
  }

  prove are_layouts_of(alone, briefs)
  if together(alone) is some(composition) { return :fitted(composition) }
  :refused(Refusal { line: first_crowded(alone), reason: :crowded, fits })
}

// Sets each line alone. Length is the reason for any headline over the limit, unless some line
// can't be spelled. Then it's the reason only if the first line with a problem is too long by
// itself.
fn fits_unless_too_long(briefs: [Brief]) -> List<Fit>? {
  require briefs.all(brief => brief.max_size >= modest_size)
  claim match result {
    some(found) => found.size == briefs.size
      and (every i, brief in briefs { identical(found[i], fit_alone(brief, briefs.size == 1)) })
      and (character_count(briefs) <= max_characters or found.any(it => it.is_problem()))
    none => character_count(briefs) > max_characters
  }

  is_over = character_count(briefs) > max_characters
  if is_over and briefs.all(brief => can_be_spelled(brief)) { return none }
  fits = briefs.map(brief => fit_alone(brief, is_only_line: briefs.size == 1))
  if first_problem(fits) is some((_, :too_long(_))) { none } else { fits }
}

fn first_problem(fits: [Fit]) -> (Size, Reason)? {
  claim match result {
    some((line, reason)) => line < fits.size
      and identical(fits[line], :unset(reason))
      and fits[..line].all(earlier => not earlier.is_problem())
    none => fits.all(it => not it.is_problem())
  }

  for line, it in fits {
    if it is :unset(reason) { return (line, reason) }
  }

  none
}

// Of lines that don't all have room together, the first that has none beside those before it.
fn first_crowded(alone: [Layout?]) -> Size {
  for line in 1..alone.size - 1 {
    if together(alone[..line + 1]) is none { return line }
  }

  alone.size - 1
}

fn character_count(briefs: [Brief]) -> Int { briefs.sum(brief => brief.headline.glyphs.size) }

pub fn can_be_spelled(brief: Brief) -> Bool {
  brief.headline.first_right_to_left() is none and brief.headline.first_undrawn() is none
}

// A search from a large size steps over some small ones, so it can miss a modest layout. An only
// line is set just as `fit` has it.
fn fit_alone(brief: Brief, is_only_line: Bool) -> Fit {
  require brief.max_size >= modest_size
  claim if not is_only_line and result.is_problem() { fit_at_30(brief).is_problem() }
  claim identical(result, fit(brief))
    or (fit(brief) is :unset(:no_room(_))
      and result is :fitted(layout)
      and identical(modest_layout(brief), some(layout)))

  outcome = fit(brief)
  if is_only_line or outcome is not :unset(:no_room(_)) { return outcome }
  :fitted(modest_layout(brief) else return outcome)
}

fn modest_layout(brief: Brief) -> Layout? {
  claim (result is none) == (fit_at_30(brief) is not :fitted(_))
  claim if result is none and brief.headline.has_ink() { fit_at_30(brief).is_problem() }
  claim if result is some(layout) and fit_at_30(brief) is :fitted(small) {
    identical(layout.letters, small.letters)
      and identical(layout.brief, brief)
      and min_size <= layout.size <= 30
  }

  fit(Brief { ..brief, max_size: modest_size }).layout()?.with_max_size(brief.max_size)
}

fn with_layouts(fits: [Fit], layouts: [Layout?]) -> List<Fit> {
  List.filled_by(fits.size, i => if layouts[i] is some(layout) { :fitted(layout) } else { fits[i] })
}

// Whether these are the same lines, each as it was or at another size that it's allowed.
spec fn are_resettings(layouts: [Layout?], before: [Layout?]) -> Bool {
  layouts.size == before.size and every i, line in before {
    match (layouts[i], line) {
      (some(now), some(then)) => identical(now.brief, then.brief)
        and (now.size == then.size or min_size <= now.size <= max(then.brief.max_size, modest_size))
      (none, none) => true
      else => false
    }
  }
}

// Gets lines that have each been set alone clear of one another.
pub fn together(alone: [Layout?]) -> Composition? {
  claim if are_lines_apart(alone) { result is some(found) and identical(found.layouts, alone) }
  claim if modest_layouts(alone) is some(small) and are_lines_apart(small) { result is not none }
  claim if result is some(found) { are_resettings(found.layouts, alone) }

  if compose(alone) is some(composition) { return composition }
  lines = alone.filter_map(layout => layout)
  if sharing.evenly(lines) is some(even)
      and accept_all(alone, sharing.grown(lines, even)) is some(composition) {
    return composition
  }

  modest = try compose(try modest_layouts(alone))
  start = modest.layouts.filter_map(line => line.map(it => Placing {
    size: it.size,
    letters: it.letters,
  }))

  accept_all(alone, sharing.grown(lines, start)) else modest
}

fn modest_layouts(alone: [Layout?]) -> List<Layout?>? {
  claim if result is none {
    any line in alone {
      line is some(layout)
        and (fit_at_30(layout.brief).is_problem() or not layout.brief.headline.has_ink())
    }
  }

  claim if result is some(found) {
    are_resettings(found, alone) and every line in found {
      if line is some(layout) {
        fit_at_30(layout.brief) is :fitted(small) and identical(layout.letters, small.letters)
      }
    }
  }

  var modest = List<Layout?>()
  for line in alone {
    modest.push(if line is some(layout) { some(try modest_layout(layout.brief)) } else { none })
  }

  modest
}

// There's a placing for each line that has a layout.
fn accept_all(alone: [Layout?], placings: [Placing]) -> Composition? {
  claim if result is some(found) { are_resettings(found.layouts, alone) }

  var layouts = List<Layout?>(), used = 0
  for line in alone {
    if line is some(layout) {
      Placing { size, letters } = placings[used]
      if not (min_size <= size <= layout.brief.max_size) { return none }
      layouts.push(try accept_whole(layout.brief, size, letters))
      used += 1
    } else {
      layouts.push(none)
    }
  }

  compose(layouts)
}
