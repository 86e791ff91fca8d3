// A headline, as the characters that a reader sees, each with its measurements in some font.
import unicode

// The rectangle round a character's ink. It's in ems, from the middle of the character's baseline,
// with y pointing down.
pub data Ink { left: F64, top: F64, right: F64, bottom: F64 }

// `advance` is how much of a line the character takes, in ems. A space has no ink.
pub data Metrics { advance: F64, ink: Ink? }

pub data Glyph { text: Text, metrics: Metrics }

pub type Headline { pub readonly text: Text, pub readonly glyphs: List<Glyph> }
  claim @glyphs.map(glyph => glyph.text) == characters(@text)
  claim @glyphs.map(glyph => glyph.text).join("") == @text

// It's none until every character has been measured.
pub fn Headline.of(text: Str, measured: Map<Text, Metrics>) -> Headline? {
  claim (result is none) == characters(text).any(character => not measured.has(character))
  claim if result is some(headline) { headline.text == text }

  var glyphs = List<Glyph>()
  for character in characters(text) {
    glyphs.push(Glyph { text: character, metrics: try measured.get(character) })
  }

  Headline { text, glyphs }
}

// Cuts text into what a reader would call its characters. A letter with its accents is one of them,
// and so is a flag or a joined emoji.
pub fn characters(text: Str) -> List<Text> {
  claim result.join("") == text

  var found = List<Text>(), rest = text
  while not rest.is_empty() {
    first = unicode.first_graphemes(rest, 1)
    found.push(first)
    rest = rest.strip_prefix(first) else panic("text starts with its first character")
  }

  found
}

// The positions of a run of characters, from `start` up to but not including `end`.
pub data Span { start: Size, end: Size }

// Each word has the spaces after it, and the first also has any before it.
pub fn Headline.words(self) -> List<Span> {
  var words = List<Span>(), start = 0, has_ink = false
  for i, glyph in @glyphs {
    if glyph.metrics.ink is none { continue }
    if has_ink and @glyphs[i - 1].metrics.ink is none {
      words.push(Span { start, end: i })
      start = i
    }

    has_ink = true
  }

  if has_ink { words.push(Span { start, end: @glyphs.size }) }
  words
}
