// A font that's easy to work out answers for.
import ./headline { Headline, Ink, Metrics, characters }

// Every letter is a block 0.5 em wide and 0.7 em high, which takes 0.6 em of the line. A W is
// wider, a j hangs down and to the left, and a space takes 0.3 em.
pub fn block_metrics(character: Str) -> Metrics {
  match character {
    " " => Metrics { advance: 0.3, ink: none }
    "W" => Metrics { advance: 1.0, ink: Ink { left: -0.5, top: -0.7, right: 0.5, bottom: 0.0 } }
    "j" => Metrics { advance: 0.3, ink: Ink { left: -0.3, top: -0.7, right: 0.1, bottom: 0.2 } }
    else => Metrics { advance: 0.6, ink: Ink { left: -0.25, top: -0.7, right: 0.25, bottom: 0.0 } }
  }
}

pub fn block_headline(text: Str) -> Headline {
  measured = Map.of(characters(text), character => (character, block_metrics(character)))
  Headline.of(text, measured) else panic("every character was measured")
}
