import ./design { Line, sample }
import ./fit { fit }
import ./headline { Headline, Ink, Metrics }
import ./letter { Brief }
import ./samples { brief_along, level_brief }

fn at_size_100(brief: Brief) -> Layout {
  :fitted(layout) = fit(Brief { ..brief, max_size: 100 }) else panic("the headline should fit")
  layout
}

test "a letter's height shrinks with the thumbnail" {
  layout = at_size_100(level_brief("AB"))
  expect Screen.all.map(screen => letter_height(layout, screen)) == [19.7, 9.2, 6.6]
}

test "the height is that of a typical letter, whatever else is there" {
  var measured = Map<Text, Metrics>()
  for (character, height) in [("N", 0.96), ("o", 0.64), (".", 0.16)] {
    ink = Ink { left: -0.2, top: -height, right: 0.2, bottom: 0.0 }
    measured[character] = Metrics { advance: 0.5, ink }
  }

  for (text, expected) in [("Noo", 6.0), ("NNo", 9.0), ("N....", 9.0), ("...", 1.5)] {
    headline = Headline.of(text, measured) else panic("it's all measured")
    expect letter_height(at_size_100(Brief { ..level_brief(""), headline }), :tiny) == expected
  }
}

test "the grades change at 8 and 5.5 pixels" {
  expect [8.0, 7.9, 5.5, 5.4].map(grade) == [Grade.clear, :strained, :strained, :mush]
}

test "there are warnings for flipped letters, and an outline that blurs them" {
  plain = at_size_100(level_brief("A B"))
  flipped = at_size_100(brief_along([(900.0, 300.0), (100.0, 300.0)], "A B"))
  expect warnings(plain, sample, sample.lines[0]) == []
  expect warnings(flipped, sample, sample.lines[0]) == [:upside_down(2)]
  pale = Line { ..sample.lines[0], edge: "#ffffff" }
  expect warnings(plain, sample, pale) == [:low_contrast]
  expect warnings(plain, Design { ..sample, outline: 0 }, pale) == []
}

test "a shadow can blur the letters too, but one color gets one warning" {
  plain = at_size_100(level_brief("A B"))
  pale = Line { ..sample.lines[0], edge: "#ffffff" }
  expect warnings(plain, Design { ..sample, outline: 0, shadow: 1 }, sample.lines[0]) == []
  expect warnings(plain, Design { ..sample, outline: 0, shadow: 1 }, pale) == [:low_shadow_contrast]
  expect warnings(plain, Design { ..sample, shadow: 1 }, pale) == [:low_contrast]
}
