import icons { Icon }
import ../rules/composition { Composition }
import ../rules/fit { max_characters, min_size, opened_by }
import ../rules/reason { Reason }
import ../state/fitting
import ../state/studio

// Says whether the headline fits, and what to try if it doesn't.
pub view Verdict() {
  <div class="verdict" role="status">
    match fitting.outcome {
      none => <p class="muted">"Measuring the letters…"</p>
      some(:blank) => <p class="muted">"Type a headline, and it will follow the path."</p>
      some(:fitted(composition)) => <Fits composition={composition}/>
      some(:refused(refusal)) => <Problem number={refusal.line + 1} reason={refusal.reason}/>
    }
  </div>
}

view Problem(number: Int, reason: Reason) {
  on_line = if studio.has_several_lines { " on line {number}" } else { "" }

  <p class="problem">
    <Icon name={icons.circle_x}/>
    <span>
      match reason {
        :no_room(shortfall) => {
          <strong>"Won’t fit."</strong>
          " Even at {min_size} px there’s no room{on_line} for "
          <mark>{shortfall.left_over}</mark>
          ". Lengthen the path, move it clear of the blocked areas and the edges, or use fewer words."
        }
        :crowded => {
          <strong>"Won’t fit."</strong>
          " Even at {min_size} px, line {number} runs into another line. Move their paths apart, or use fewer words."
        }
        :undrawn(character) => {
          <strong>"Missing from the font."</strong>
          " It has no shape for "
          <mark>{character}</mark>
          " ({code_points(character)}){on_line}. Choose another font, or take that character out."
        }
        :right_to_left(letter) => {
          <strong>"Can’t set right-to-left text."</strong>
          " It has the letter "
          <mark>"{letter}"</mark>
          " ({code_points("{letter}")}){on_line}, and its words would come out backwards."
        }
        :too_long(count) => {
          <strong>"Too long."</strong>
          " It has {count.with_commas()} characters, and the most that can be set is {max_characters}."
        }
      }
    </span>
  </p>
}

// The character may not show in the page's own font either.
fn code_points(character: Str) -> Text {
  character.chars.map(c => "U+{Int(c).hex(4).upper_ascii()}").join(" ")
}

view Fits(composition: Composition) {
  live lines = composition.lines()
  live placed = @lines.sum(((_, layout)) => layout.letters.size)
  live opened = @lines.sum(((_, layout)) => opened_by(layout).count(pixels => pixels > 0.0))
  live sizes = @lines.map(((line, layout)) => {
    if studio.has_several_lines {
      "{layout.size} px on line {line + 1}"
    } else {
      "{layout.size} px"
    }
  })

  <p class="fits">
    <Icon name={icons.circle_check}/>
    <span>
      <strong>"Fits at {@sizes.join(", ")}."</strong>
      for line, layout in composition.layouts key line {
        if layout is none { " Line {line + 1} is blank." }
      }
      " {@placed.with_noun("character", "characters")} placed, with no overlaps."
      if @opened > 0 {
        " {@opened.with_noun("gap", "gaps")} opened to keep letters clear."
      }
    </span>
  </p>
}
