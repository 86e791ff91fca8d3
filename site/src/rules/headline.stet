// A headline, as the characters that a reader sees, each with its measurements in some font.
import unicode

// The rectangle round a character's ink. It's in ems, from the middle of the character's baseline,
// with y pointing down.
pub data Ink { left: F64, top: F64, right: F64, bottom: F64 }

// `advance` is how much of a line the character takes, in ems. A space has no ink.
pub data Metrics { advance: F64, ink: Ink? }

pub data Glyph { text: Text, metrics: Metrics }

// A soft hyphen or a direction mark has no ink and takes no room, so unlike a space it isn't seen.
pub fn Glyph.is_seen(self) -> Bool { @metrics.ink is not none or @metrics.advance > 0.0 }

pub type Headline { pub readonly text: Text, pub readonly glyphs: List<Glyph> }
  claim @glyphs.map(glyph => glyph.text) == characters(@text)
  claim @glyphs.map(glyph => glyph.text).join("") == @text
  // Blanks at the ends have no ink and take no room, whatever the font makes of them.
  claim every i, glyph in @glyphs {
    if is_padding(characters(@text), i) { not glyph.is_seen() }
  }

// Whether a character is one of the blanks before the first visible character, or after the last.
spec fn is_padding(texts: [Text], index: Int) -> Bool {
  (every i, text in texts {
    if i <= index { is_blank(text) }
  })
    or (every i, text in texts {
      if i >= index { is_blank(text) }
    })
}

pub spec fn Headline.is_measured_by(self, measured: Map<Text, Metrics>) -> Bool {
  every i, glyph in @glyphs {
    is_padding(characters(@text), i) or identical(measured.get(glyph.text), some(glyph.metrics))
  }
}

// It's none until every character has been measured.
pub fn Headline.of(text: Str, measured: Map<Text, Metrics>) -> Headline? {
  claim (result is none) == characters(text).any(character => not measured.has(character))
  claim if result is some(headline) { headline.text == text and headline.is_measured_by(measured) }

  texts = characters(text)
  first = texts.find_where(it => not is_blank(it)) else texts.size
  last = texts.find_last_where(it => not is_blank(it)) else 0
  var glyphs = List<Glyph>()
  for i, character in texts {
    in_font = try measured.get(character)
    metrics = if first <= i <= last { in_font } else { Metrics { advance: 0.0, ink: none } }
    glyphs.push(Glyph { text: character, metrics })
  }

  Headline { text, glyphs }
}

// The letter or space that a reader sees just before this position.
pub fn Headline.seen_before(self, index: Size) -> read Glyph? {
  require index <= @glyphs.size

  @glyphs[..index].last_where(glyph => glyph.is_seen())
}

// Whether a character that's `along` the curve follows the one before it. Each that's seen has to
// be further on than the last that was, but one that takes no room may share its place.
pub fn Headline.follows(self, index: Size, before: F64, along: F64) -> Bool {
  require index < @glyphs.size

  before < along
    or (before == along and (not @glyphs[index].is_seen() or @seen_before(index) is none))
}

// Whether a character is meant to show nothing, as a space or a joiner is. The last of these is the
// blank Braille pattern, which people use as a space.
pub fn is_blank(character: Str) -> Bool {
  character.chars.all(c => {
    c.is_space()
      or unicode.is_default_ignorable(c)
      or unicode.category(c) == :control
      or c == '\u{2800}'
  })
}

// The accents that a font has to draw by themselves, since Unicode has no letter that includes
// them.
pub fn loose_accents(character: Str) -> List<Text> {
  unicode.nfc(character).chars
    .filter(c => c is '\u{300}'..='\u{36f}' and is_accent(c))
    .map(c => "{c}")
}

// What a character would be if it were lost, or lost all of its accents, or any one of its letters
// and marks. The symbols in an emoji don't count, since a font may rightly draw two emoji alike.
pub fn lesser_forms(character: Str) -> List<Text> {
  parts = unicode.nfd(character).chars.map(c => c)
  var forms: List<Text> = ["", without_accents(character)]
  for lost in Set.of(parts.filter(c => is_accent(c) or unicode.is_letter(c))) {
    forms.push(text_of(parts.filter(c => c != lost)))
  }

  forms.filter(form => form != text_of(parts))
}

pub fn without_accents(character: Str) -> Text {
  text_of(unicode.nfd(character).chars.filter(c => not is_accent(c)))
}

fn is_accent(c: Char) -> Bool {
  unicode.mark_category(c) is not none and not unicode.is_default_ignorable(c)
}

fn text_of(parts: [Char]) -> Text { parts.map(c => "{c}").join("") }

pub fn Headline.has_ink(self) -> Bool { @glyphs.any(glyph => glyph.metrics.ink is not none) }

pub spec fn Headline.is_all_blank(self) -> Bool {
  every glyph in @glyphs { glyph.metrics.ink is none and is_blank(glyph.text) }
}

pub spec fn Headline.is_all_drawn(self) -> Bool {
  every glyph in @glyphs { glyph.metrics.ink is not none or is_blank(glyph.text) }
}

// The first character that should show, but has no ink in this font. It would get no box, so it
// could be neither checked nor painted.
pub fn Headline.first_undrawn(self) -> Text? {
  claim (result is none) == @is_all_drawn()
  claim if result is some(character) {
    not is_blank(character)
      and any glyph in @glyphs { glyph.text == character and glyph.metrics.ink is none }
  }

  @glyphs.first_where(glyph => glyph.metrics.ink is none and not is_blank(glyph.text))?.text
}

// Unicode keeps these blocks for the scripts that run from right to left. Their digits, marks and
// punctuation aren't letters.
pub fn is_right_to_left_letter(c: Char) -> Bool {
  unicode.is_letter(c)
    and c is '\u{590}'..='\u{8ff}' | '\u{fb1d}'..='\u{fdff}' | '\u{fe70}'..='\u{feff}'
      | '\u{10800}'..='\u{10fff}' | '\u{1e800}'..='\u{1efff}'
}

pub spec fn Headline.is_left_to_right(self) -> Bool {
  every c in @text.chars.list() { not is_right_to_left_letter(c) }
}

pub fn Headline.first_right_to_left(self) -> Char? {
  claim (result is none) == @is_left_to_right()
  claim if result is some(letter) {
    is_right_to_left_letter(letter) and @text.chars.list().has(letter)
  }

  @text.chars.list().first_where(is_right_to_left_letter)
}

// Cuts text into what a reader would call its characters. A letter with its accents is one of them,
// and so is a flag or a joined emoji.
pub fn characters(text: Str) -> List<Text> {
  claim result.join("") == text
  claim every character in result { not character.is_empty() }

  var found = List<Text>(), rest = text
  while not rest.is_empty() {
    first = unicode.first_graphemes(rest, 1)
    found.push(first)
    rest = rest.strip_prefix(first) else panic("text starts with its first character")
  }

  found
}

// The positions of a run of characters, from `start` up to but not including `end`.
pub data Span { start: Size, end: Size }

// Whether the spans follow one another from the first character, and stay among `count` of them.
pub spec fn are_consecutive(spans: [Span], count: Int) -> Bool {
  every i, span in spans {
    span.start <= span.end <= count and span.start == if i == 0 { 0 } else { spans[i - 1].end }
  }
}

// The position of the letter before this one, if there's a space between them and every such space
// is a no-break one.
pub fn Headline.joined_to(self, index: Size) -> Size? {
  require index < @glyphs.size
  claim if result is some(before) { before < index }

  if @glyphs[index].metrics.ink is none { return none }
  before = try @glyphs[..index].find_last_where(glyph => glyph.metrics.ink is not none)
  between = @glyphs[before + 1..index]
  has_space = between.any(glyph => glyph.is_seen())
  if has_space and between.all(glyph => not glyph.is_seen() or is_no_break(glyph.text)) {
    before
  } else {
    none
  }
}

pub fn is_no_break(character: Str) -> Bool {
  character.chars.any(c => c is '\u{a0}' | '\u{2007}' | '\u{202f}')
}

// Each word has the spaces after it, and the first also has any before it. Words that are joined by
// no-break spaces are one.
pub fn Headline.words(self) -> List<Span> {
  claim are_consecutive(result, @glyphs.size)

  var words = List<Span>(), start = 0, has_ink = false
  for i, glyph in @glyphs {
    invariant are_consecutive(words, @glyphs.size) and start <= i
    invariant start == (words.last()?.end else 0)

    if glyph.metrics.ink is none { continue }
    if has_ink and @seen_before(i)?.metrics.ink is none and @joined_to(i) is none {
      words.push(Span { start, end: i })
      start = i
    }

    has_ink = true
  }

  if has_ink { words.push(Span { start, end: @glyphs.size }) }
  words
}
