// Fits all of a headline's lines together, or says which one can't be set.
import ./composition { Composition, are_lines_apart, compose }
import ./fit { Fit, accept_whole, fit, max_characters, min_size }
import ./layout { Layout }
import ./letter { Brief }
import ./sharing { Placing }

// Lines that are clear of one another with this as their largest size are never refused.
const modest_size = 30

// In `unset`, `fits[line]` has the reason. A `crowded` line has room alone, but not beside those
// before it. The rest of `fits` is only for the guides.
pub type Arrangement =
  | blank
  | fitted(Composition)
  | too_long(characters: Int)
  | unset(line: Size, fits: List<Fit>)
  | crowded(line: Size, fits: List<Fit>)

// Whether each line is laid out whole, within its sizes, or else is blank.
pub spec fn are_layouts_of(layouts: [Layout?], briefs: [Brief]) -> Bool {
  layouts.size == briefs.size and every i, brief in briefs {
    match layouts[i] {
      some(layout) => identical(layout.brief, brief) and min_size <= layout.size <= brief.max_size
      none => brief.headline.is_all_blank()
    }
  }
}

// Whether the lines all have room, and are clear of one another, when each is set by itself.
spec fn are_clear_alone(briefs: [Brief]) -> Bool {
  briefs.all(brief => not fit(brief).is_problem())
    and are_lines_apart(briefs.map(brief => fit(brief).layout()))
}

pub fn arrange(briefs: [Brief]) -> Arrangement {
  require briefs.all(brief => brief.max_size >= modest_size)

  // Every line is laid out whole, or else the first that can't be is named, with its own reason.
  claim match result {
    :blank => briefs.all(brief => brief.headline.is_all_blank())
    :fitted(composition) =>
      are_layouts_of(composition.layouts, briefs) and character_count(briefs) <= max_characters
    :too_long(count) => count == character_count(briefs) and count > max_characters
    :unset(line, fits) => line < briefs.size == fits.size
      and identical(fits[line], fit(briefs[line]))
      and fits[line].is_problem()
      and fits[..line].all(earlier => not earlier.is_problem())
    :crowded(line, _) => 0 < line < briefs.size
  }

  count = character_count(briefs)
  if briefs.all(brief => can_be_spelled(brief)) {
    if briefs.all(brief => not brief.headline.has_ink()) { return :blank }
    if count > max_characters { return :too_long(count) }
  }

  fits =
    briefs.map(brief => if briefs.size == 1 { fit(brief) } else { fit_as_one_of_several(brief) })
  alone = fits.map(it => it.layout())
  if fits.find_where(it => it.is_problem()) is some(line) {
    if fits[line] is :too_long(_) { return :too_long(count) }
    return :unset(line, with_layouts(fits, together(alone)?.layouts else alone))
  }

  if together(alone) is some(composition) { return :fitted(composition) }
  for line in 1..alone.size - 1 {
    if together(alone[..line + 1]) is none { return :crowded(line, fits) }
  }

  :crowded(alone.size - 1, fits)
}

fn character_count(briefs: [Brief]) -> Int { briefs.sum(brief => brief.headline.glyphs.size) }

pub fn can_be_spelled(brief: Brief) -> Bool {
  brief.headline.first_right_to_left() is none and brief.headline.first_undrawn() is none
}

// A search from a large size steps over some small ones, so it can miss a modest layout.
fn fit_as_one_of_several(brief: Brief) -> Fit {
  outcome = fit(brief)
  if outcome is :no_room(_) and modest_layout(brief) is some(layout) { return :fitted(layout) }
  outcome
}

fn modest_layout(brief: Brief) -> Layout? {
  fit(Brief { ..brief, max_size: modest_size }).layout()?.with_max_size(brief.max_size)
}

fn with_layouts(fits: [Fit], layouts: [Layout?]) -> List<Fit> {
  List.filled_by(fits.size, i => if layouts[i] is some(layout) { :fitted(layout) } else { fits[i] })
}

// Gets lines that have each been set alone clear of one another.
pub fn together(alone: [Layout?]) -> Composition? {
  if compose(alone) is some(composition) { return composition }
  lines = alone.filter_map(layout => layout)
  if sharing.evenly(lines) is some(even)
      and accept_all(alone, sharing.grown(lines, even)) is some(composition) {
    return composition
  }

  modest = try compose(try modest_layouts(alone))
  start = modest.layouts.filter_map(line => line.map(it => Placing {
    size: it.size,
    letters: it.letters,
  }))

  accept_all(alone, sharing.grown(lines, start)) else modest
}

fn modest_layouts(alone: [Layout?]) -> List<Layout?>? {
  var modest = List<Layout?>()
  for line in alone {
    modest.push(if line is some(layout) { some(try modest_layout(layout.brief)) } else { none })
  }

  modest
}

// There's a placing for each line that has a layout.
fn accept_all(alone: [Layout?], placings: [Placing]) -> Composition? {
  var layouts = List<Layout?>(), used = 0
  for line in alone {
    if line is some(layout) {
      Placing { size, letters } = placings[used]
      if not (min_size <= size <= layout.brief.max_size) { return none }
      layouts.push(try accept_whole(layout.brief, size, letters))
      used += 1
    } else {
      layouts.push(none)
    }
  }

  compose(layouts)
}
