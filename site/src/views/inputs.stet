// The two things that the artist brings: a headline and a picture.
import icons { Icon }
import uploads
import ../state/backdrop
import ../state/fitting
import ../state/studio
import ../state/tools

pub view Inputs() {
  <div class="inputs">
    <div class="fields">
      for i, line in studio.design.lines key i { <LineField line={i} text={line.text}/> }
    </div>
    <button disabled={not tools.can_add_line} on.click={tools.add_line()}>
      <Icon name={icons.list_plus}/>"Add line"
    </button>
    <button
      disabled={fitting.outcome is none | some(:blank)}
      data-tip="Break all the words afresh into large lines"
      on.click={tools.stack()}
    >
      <Icon name={icons.rows_3}/>"Stack"
    </button>
    <uploads.FileButton
      class="picture-button"
      accept="image/*"
      multiple={false}
      on.files={use_picture(value)}
    >
      <Icon name={icons.image_plus}/><span class="name">"Your picture"</span>
    </uploads.FileButton>
    if backdrop.is_own {
      <button
        class="icon"
        aria-label="Remove your picture"
        data-tip="Remove your picture"
        on.click={backdrop.show(:sample)}
      >
        <Icon name={icons.image_off}/>
      </button>
    }
  </div>
}

view LineField(line: Size, text: Str) {
  live is_current = studio.has_several_lines and studio.current == line

  fn set_text(typed: Str) {
    studio.choose_line(line)
    studio.change_line(it => it.text = typed, part_of: :typing)
  }

  <div class="line-field" class.current={@is_current}>
    if studio.has_several_lines { <label for="line-{line + 1}">"{line + 1}"</label> }
    <input
      id="line-{line + 1}"
      aria-label={if studio.has_several_lines { "Line {line + 1}" } else { "Headline" }}
      aria-current={@is_current}
      placeholder={
        if studio.has_several_lines { "Type line {line + 1}" } else { "Type a headline" }
      }
      autocomplete="off"
      value={text}
      on.focus={studio.choose_line(line)}
      on.input={set_text(value)}
    />
    if studio.has_several_lines {
      <button
        class="ghost icon"
        aria-label="Remove line {line + 1}"
        data-tip="Remove line {line + 1}"
        on.click={tools.remove_line(line)}
      >
        <Icon name={icons.x}/>
      </button>
    }
  </div>
}

pub fn use_picture(files: [File]) { backdrop.show(:chosen(files.first() else return)) }
