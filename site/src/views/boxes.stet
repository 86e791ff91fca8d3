// Shows the boxes that the layout was checked with, or how far a headline got that doesn't fit.
import ../rules/area { point_at }
import ../rules/fit { Fit, min_size, opened_by }
import ../rules/layout { Layout }
import ../rules/letter { Letter }
import ../rules/shape { Shape }
import ../state/fonts

pub view LetterBoxes(layout: Layout) {
  live openings = opened_by(layout)

  for i, letter in layout.letters key i {
    box = letter.box else continue
    <polygon class="letter-box" class.opened={@openings[i] > 0.0} points={points_of(box)}/>
  }
}

fn points_of(shape: Shape) -> Text {
  shape.corners.map(corner => "{point_at(corner).x},{point_at(corner).y}").join(" ")
}

// One line of a headline that can't be painted.
pub view Unpainted(fit: Fit) {
  match fit {
    :fitted(layout) => {
      <g class="has-room"><Ghost letters={layout.letters} size={layout.size}/></g>
      <LetterBoxes layout={layout}/>
    }
    :unset(:no_room(shortfall)) => <Ghost letters={shortfall.letters} size={min_size}/>
    else => {}
  }
}

// These letters are only a guide. They're never painted on the thumbnail.
view Ghost(letters: [Letter], size: Int) {
  <g
    class="ghost-letters"
    font-family={fonts.measured.font.family}
    font-weight={fonts.measured.font.weight}
    font-size={size}
    aria-hidden="true"
  >
    for i, letter in letters key i {
      <text transform="translate({letter.position.x} {letter.position.y}) rotate({letter.angle})">
        {letter.text}
      </text>
    }
  </g>
}
