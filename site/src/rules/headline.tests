import ./samples { block_headline, block_metrics }

test "accents stay on their letters, however they were typed" {
  expect characters("né") == ["n", "é"]
  expect characters("ne\u{301}e") == ["n", "e\u{301}", "e"]
  expect characters("Vie\u{323}\u{302}t") == ["V", "i", "e\u{323}\u{302}", "t"]
}

test "a flag, a skin tone and a family are each one character" {
  expect characters("🇫🇷🇯🇵👍🏽👨‍👩‍👧!") == ["🇫🇷", "🇯🇵", "👍🏽", "👨‍👩‍👧", "!"]
}

test "cutting a character at a time agrees with Unicode's graphemes" (text: Text) {
  expect characters(text) == unicode.graphemes(text).map(it => Text(it))
}

test "a headline waits for all of its characters to be measured" {
  only_a = Map.of(["A"], it => (Text(it), block_metrics(it)))
  expect Headline.of("AA", only_a) is not none
  expect Headline.of("AB", only_a) is none
}

test "spaces and invisible characters are blank, but a mark on one isn't" {
  expect [
    " ",
    "\t",
    "\u{a0}",
    "\u{3000}",
    "\u{200b}",
    "\u{ad}",
    " \u{200d}",
    "\u{7}",
    "\u{2800}",
  ].all(it => is_blank(it))
  expect not ["A", ".", "\u{301}", " \u{301}", "❤\u{fe0f}", "\u{e000}"].any(it => is_blank(it))
}

test "an accent is loose unless Unicode has a letter that includes it" {
  expect loose_accents("é") == [] and loose_accents("e\u{301}") == [] and loose_accents("👍🏽") == []
  expect loose_accents("Q\u{303}\u{34f}\u{301}") == ["\u{303}", "\u{301}"]
}

test "a character's lesser forms each lack something that should show" {
  expect lesser_forms("?") == [""] and lesser_forms("👍🏽") == [""]
  expect lesser_forms("❤\u{fe0f}") == [""]
  expect lesser_forms("ệ") == ["", "e", "\u{323}\u{302}", "e\u{302}", "e\u{323}"]
}

fn words_of(text: Str) -> List<Text> {
  block_headline(text).words().map(word => characters(text)[word.start..word.end].join(""))
}

test "words take the spaces round them" {
  expect words_of("I MADE  IT") == ["I ", "MADE  ", "IT"]
  expect words_of(" OH NO ") == [" OH ", "NO "]
  expect words_of("DIS\u{ad}ASTER \u{ad}NOW") == ["DIS\u{ad}ASTER \u{ad}", "NOW"]
  expect words_of("") == [] and words_of("  ") == []
}

const right_to_left_scripts: List<unicode.Script> = [
  :adlam, :arabic, :avestan, :chorasmian, :cypriot, :elymaic, :garay, :hanifi_rohingya, :hatran,
  :hebrew, :imperial_aramaic, :inscriptional_pahlavi, :inscriptional_parthian, :kharoshthi, :lydian,
  :mandaic, :manichaean, :mende_kikakui, :meroitic_cursive, :meroitic_hieroglyphs, :nabataean, :nko,
  :old_hungarian, :old_north_arabian, :old_sogdian, :old_south_arabian, :old_turkic, :old_uyghur,
  :palmyrene, :phoenician, :psalter_pahlavi, :samaritan, :sidetic, :sogdian, :syriac, :thaana,
  :yezidi,
]

test "the right-to-left letters are the letters of those scripts, in all of Unicode" {
  set_time_limit(120s)
  for code in 0..=0x10ffff {
    c = Char.of(code) else continue

    // Several of the scripts share the tatweel, so it belongs to none.
    is_theirs = unicode.is_letter(c) and right_to_left_scripts.has(unicode.script(c))
    expect is_right_to_left_letter(c) == (is_theirs or c == '\u{640}')
  }
}

test "words are one if every space between them is a no-break one" {
  expect words_of("A 10\u{a0}KM B") == ["A ", "10\u{a0}KM ", "B"]
  expect words_of("A\u{2007}\u{ad}\u{202f}B") == ["A\u{2007}\u{ad}\u{202f}B"]
  expect words_of("A\u{a0} B \u{a0}C") == ["A\u{a0} ", "B \u{a0}", "C"]
}
