// A headline's words, and the ways to break them into lines. No font comes into it.
import ./design { max_lines }
import ./headline { Span, characters, is_blank, is_no_break }

// `gap` has the blanks that come before the word, unless it starts a line.
pub data Word { gap: List<Text>, characters: List<Text> }

pub fn words_of(lines: [Text]) -> List<Word> { lines.flat_map(line => words_in(characters(line))) }

// The first word's gap is the one space that would join it to the line before.
fn words_in(line: [Text]) -> List<Word> {
  // Every visible character is in a word, once and in order.
  claim visible(result.flat_map(word => word.characters)) == visible(line)

  var words = List<Word>(), blanks = List<Text>()
  var word = Word { gap: [" "], characters: [] }
  for done, character in line {
    invariant visible(blanks).is_empty()
    invariant visible(words.flat_map(it => it.characters)) + visible(word.characters)
      == visible(line[..done])

    if is_blank(character) {
      blanks.push(character)
      continue
    }

    if not word.characters.is_empty() {
      if blanks.any(blank => is_breaking_space(blank)) {
        words.push(word)
        word = Word { gap: blanks, characters: [] }
      } else {
        word.characters.extend(blanks)
      }
    }

    word.characters.push(character)
    blanks = []
  }

  if not word.characters.is_empty() { words.push(word) }
  words
}

spec fn visible(line: [Text]) -> List<Text> { line.filter(character => not is_blank(character)) }

// A soft hyphen or a joiner is blank too, but isn't a space.
fn is_breaking_space(blank: Str) -> Bool {
  blank.chars.any(c => c.is_space() or c == '\u{2800}') and not is_no_break(blank)
}

// The characters of a line that has these words.
pub fn joined(words: [Word]) -> List<Text> {
  require words.size > 0

  words[0].characters + words[1..].flat_map(word => word.gap + word.characters)
}

// Every way to share out the words from `start` up to `end` among so many lines.
pub fn breakings(start: Size, end: Size, lines: Size) -> List<List<Span>> {
  require 1 <= lines <= max_lines

  var found = List<List<Span>>()
  if lines == 1 {
    if start < end { found.push([Span { start, end }]) }
    return found
  }

  for cut in start + 1..end {
    for rest in breakings(cut, end, lines - 1) { found.push([Span { start, end: cut }] + rest) }
  }

  found
}

// Joining two lines can change a word, since an accent that starts one would sit on the space.
pub fn have_same_words(lines: [Text], others: [Text]) -> Bool {
  words_of(lines).map(word => word.characters) == words_of(others).map(word => word.characters)
}
