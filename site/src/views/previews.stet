// The thumbnail at the sizes where people will really meet it.
import icons { Icon }
import ../rules/legibility { Screen, Warning }
import ../state/fitting
import ../state/painter
import ../state/studio
import ./picture { Picture }

pub view Previews() {
  <section class="panel" aria-labelledby="previews-title">
    <h2 id="previews-title">"How it reads small"</h2>
    <div class="previews">
      for screen in Screen.all { <Preview screen={screen}/> }
    </div>
    if fitting.composition is some(composition) {
      for (line, layout) in composition.lines() key line {
        for i, warning in legibility.warnings(layout, studio.design, studio.design.lines[line])
            key i {
          <p class="advice">
            <Icon name={icons.triangle_alert}/>
            if studio.has_several_lines { "Line {line + 1}: " }
            {advice(warning)}
          </p>
        }
      }
    }
  </section>
}

view Preview(screen: Screen) {
  <figure class="preview-{screen.name}">
    <Picture
      scene={painter.scene_with_badges}
      width={screen.width}
      height={screen.height}
      aria-label="The thumbnail, {screen.width} pixels wide"
    />
    <figcaption>
      <span class="muted">"{screen.label}, {screen.width} px"</span>
      if fitting.composition is some(composition) {
        (line, layout) = legibility.smallest_line(composition)
        height = legibility.letter_height(layout, screen)
        grade = legibility.grade(height)
        <span class="reading">
          <b class="grade-{grade.name}">{grade.label}</b>
          " {height.to_fixed(1)} px letters"
          if studio.has_several_lines { " on line {line + 1}" }
        </span>
      } else {
        <span class="reading">"No headline"</span>
      }
    </figcaption>
  </figure>
}

fn advice(warning: Warning) -> Text {
  match warning {
    :upside_down(count) => "{count.with_noun("letter is", "letters are")} upside down. Try reversing or flattening the path."
    :low_contrast => "The outline is close in tone to the letters, so they’ll blur into it."
    :low_shadow_contrast => "The shadow is close in tone to the letters, so they’ll blur into it."
  }
}
