import icons { Icon }
import ../rules/fit { Shortfall, max_characters, min_size, opened_by }
import ../rules/layout { Layout }
import ../state/fitting

// Says whether the headline fits, and what to try if it doesn't.
pub view Verdict() {
  <div class="verdict" role="status">
    match fitting.outcome {
      none => <p class="muted">"Measuring the letters…"</p>
      some(:blank) => <p class="muted">"Type a headline, and it will follow the path."</p>
      some(:fitted(layout)) => <Fits layout={layout}/>
      some(:no_room(shortfall)) => <NoRoom shortfall={shortfall}/>
      some(:too_long(count)) => <Problem>
        <strong>"Too long."</strong>
        " It has {count.with_commas()} characters, and the most that can be set is {max_characters}."
      </Problem>
      some(:undrawn(character)) => <Problem>
        <strong>"Missing from the font."</strong>
        " It has no shape for "
        <mark>{character}</mark>
        " ({code_points(character)}). Choose another font, or take that character out."
      </Problem>
      some(:right_to_left(letter)) => <Problem>
        <strong>"Can’t set right-to-left text."</strong>
        " It has the letter "
        <mark>"{letter}"</mark>
        " ({code_points("{letter}")}), and its words would come out backwards."
      </Problem>
    }
  </div>
}

// The character may not show in the page's own font either.
fn code_points(character: Str) -> Text {
  character.chars.map(c => "U+{Int(c).hex(4).upper_ascii()}").join(" ")
}

view Fits(layout: Layout) {
  live opened = opened_by(layout).count(pixels => pixels > 0.0)

  <p class="fits">
    <Icon name={icons.circle_check}/>
    <span>
      <strong>"Fits at {layout.size} px."</strong>
      " {layout.letters.size.with_noun("character", "characters")} placed, with no overlaps."
      if @opened > 0 {
        " {@opened.with_noun("gap", "gaps")} opened to keep letters clear."
      }
    </span>
  </p>
}

view NoRoom(shortfall: Shortfall) {
  <Problem>
    <strong>"Won’t fit."</strong>
    " Even at {min_size} px there’s no room for "
    <mark>{shortfall.left_over}</mark>
    ". Lengthen the path, move it clear of the blocked areas and the edges, or use fewer words."
  </Problem>
}

view Problem(children: view()) {
  <p class="problem"><Icon name={icons.circle_x}/><span>children()</span></p>
}
