// Breaks a headline afresh into lines, and gives them paths on which they come out large.
import ./arrangement { arrange, can_be_spelled }
import ./design { Design, Line, max_lines }
import ./fit { max_characters, min_size }
import ./headline { Metrics }
import ./letter { Brief }
import ./shelves { Strip, shelve, shelve_neatly }
import ./words { Word, breakings, have_same_words, joined, words_of }

// It's none if nothing that it tries has room.
pub fn stacked(design: Design, measured: Map<Text, Metrics>) -> Design? {
  // No word is lost, repeated, split or moved, and the lines fit.
  claim if result is some(found) {
    have_same_words(found.texts(), design.texts()) and smallest_size(found, measured) is not none
  }

  words = words_of(design.texts())
  if words.sum(word => word.characters.size) > max_characters { return none }
  var best: Design? = none, best_size = 0
  for count in 1..=max_lines {
    found = best_with(count, words, design, measured) else continue
    size = smallest_size(found, measured) else continue
    if size > best_size { (best, best_size) = (found, size) }
  }

  best
}

fn smallest_size(design: Design, measured: Map<Text, Metrics>) -> Int? {
  :fitted(composition) = arrange(try design.briefs(measured)) else return none
  composition.layouts.filter_map(layout => layout?.size).min()
}

// Tries every breaking into so many lines. The most even one wins a tie.
fn best_with(count: Size, words: [Word], design: Design, measured: Map<Text, Metrics>) -> Design? {
  claim if result is some(found) { have_same_words(found.texts(), design.texts()) }

  choices = breakings(0, words.size, count)
    .map(spans => spans.map(span => joined(words[span.start..span.end])))
    .filter(lines => lines.sum(line => line.size) <= max_characters)
    .sorted_by(lines => lines.sum(line => line.size * line.size))

  var best: Design? = none, best_size = min_size - 1
  for lines in choices {
    broken = with_texts(design, lines.map(line => line.join("")))
    briefs = broken.briefs(measured) else continue
    if not briefs.all(brief => can_be_spelled(brief)) { continue }
    size = even_size(design, briefs, best_size)
    if size > best_size and have_same_words(broken.texts(), design.texts()) {
      (best, best_size) = (broken, size)
    }
  }

  chosen = try best
  on_shelves(chosen, try chosen.briefs(measured), best_size)
}

// Lines keep their settings by number, and new ones copy the last.
fn with_texts(design: Design, texts: [Text]) -> Design {
  last = design.lines.size - 1
  lines = List.filled_by(texts.size, i => Line { ..design.lines[min(i, last)], text: texts[i] })
  Design { ..design, lines }
}

// The largest size at which all the lines have room, or else `to_beat`.
fn even_size(design: Design, briefs: [Brief], to_beat: Int) -> Int {
  var size = to_beat
  while briefs.all(brief => size < brief.max_size)
      and shelve(briefs.map(brief => Strip(brief, size + 1)), design.areas, 0.0) is not none {
    size += 1
  }

  size
}

// Gives paths to lines that all have room at this size. What room is left goes first to a little
// air between them, and then to those that can grow.
fn on_shelves(take design: Design, briefs: [Brief], size: Int) -> Design {
  claim result.texts() == old design.texts()

  var strips = briefs.map(brief => Strip(brief, size)), sizes = briefs.map(_ => size)
  leading = [F64(size) / 8.0, F64(size) / 16.0].first_where(
    pixels => shelve(strips, design.areas, pixels) is not none
  ) else 0.0

  var level = size
  while sizes.has(level) {
    for i, brief in briefs {
      if sizes[i] < level or level == brief.max_size { continue }
      trial = strips[..i] + [Strip(brief, level + 1)] + strips[i + 1..]
      if shelve(trial, design.areas, leading) is not none {
        (strips, sizes[i]) = (trial, level + 1)
      }
    }

    level += 1
  }

  shelves = shelve_neatly(strips, design.areas, leading) else panic("the strips have room")
  for i, shelf in shelves {
    is_largest = sizes[i] == briefs[i].max_size
    design.lines[i].path = if is_largest { shelf.whole_path() } else { shelf.tight_path() }
  }

  design
}
