fn spelled(lines: [Text]) -> List<Text> { words_of(lines).map(word => word.characters.join("")) }

test "words end at a space or at the end of a line" {
  expect spelled([" GO  NOW ", "", "e\u{301}-X\u{3000}Y"]) == ["GO", "NOW", "e\u{301}-X", "Y"]
  expect spelled(["  ", "\u{a0}"]) == []
}

test "a no-break space or an invisible character doesn't end a word" {
  joint = each("\u{a0}", "\u{2007}", "\u{202f}", "\u{ad}", "\u{200b}", "\u{feff}", "\u{ad}\u{a0}")
  expect spelled(["100{joint}KM"]) == ["100{joint}KM"]
  expect spelled(["100{joint} KM"]) == ["100", "KM"]
}

test "blanks inside a line are kept, and joined lines get one space" {
  words = words_of([" A  B ", "   ", "\u{a0}C\u{2003}D"])
  expect joined(words).join("") == "A  B C\u{2003}D"
  expect joined(words[1..3]).join("") == "B C"
}

test "there's a breaking for each choice of gaps" {
  expect [1, 2, 3].map(lines => breakings(0, 5, lines).size) == [1, 4, 6]
  expect breakings(0, 3, 2).map(spans => spans.map(span => (Int(span.start), Int(span.end))))
    == [[(0, 1), (1, 3)], [(0, 2), (2, 3)]]
  expect breakings(0, 2, 3) == [] and breakings(0, 0, 1) == []
}

test "a lost, repeated, split or moved word is noticed" {
  expect have_same_words(["AB C"], ["AB", "C"])
  for other in ["AB", "AB C C", "A B C", "C AB"] { expect not have_same_words(["AB C"], [other]) }
  expect not have_same_words(["A", "\u{301}B"], ["A \u{301}B"])
}
