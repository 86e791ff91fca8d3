import icons { Icon }
import widgets/menus
import ../rules/presets { Preset }
import ../state/fitting
import ../state/studio
import ../state/tools

pub view Toolbar() {
  <div class="toolbar">
    <PathTools/>
    <AreaTools/>
    <label>
      <input
        type="checkbox"
        role="switch"
        checked={tools.shows_guides}
        on.change={tools.toggle_guides()}
      />
      "Guides"
    </label>
  </div>
}

view PathTools() {
  <div role="group" aria-label="Path">
    <span class="muted">"Path"</span>
    if studio.has_several_lines { <LinePicker/> }
    <button
      class="small"
      aria-pressed={tools.is_drawing}
      data-tip="Draw a new path by hand"
      on.click={tools.toggle_drawing()}
    >
      <Icon name={icons.pencil}/>"Draw"
    </button>
    <button
      class="small"
      disabled={fitting.outcome is none or tools.is_line_blank}
      data-tip="Find the arc on which the headline reads best"
      on.click={tools.wrap_subject()}
    >
      <Icon name={icons.wand_sparkles}/>"Wrap subject"
    </button>
    <menus.Menu class="small">
      view label() { <Icon name={icons.spline}/>"Shapes" }
      for preset in Preset.all {
        <menus.MenuItem on.click={tools.use_path(preset.path())}>{preset.label}</menus.MenuItem>
      }
    </menus.Menu>
    <button
      class="small icon"
      aria-label="Reverse"
      data-tip="Reverse the path"
      on.click={tools.reverse_path()}
    >
      <Icon name={icons.arrow_left_right}/>
    </button>
  </div>
}

// The Tab key passes every field on its way here, so the keyboard needs this to choose a line.
view LinePicker() {
  <div class="segmented">
    for line in 0..studio.design.lines.size {
      <button
        class="small"
        aria-label="Path of line {line + 1}"
        aria-pressed={studio.current == line}
        on.click={studio.choose_line(line)}
      >
        "{line + 1}"
      </button>
    }
  </div>
}

view AreaTools() {
  <div role="group" aria-label="Block out">
    <span class="muted">"Block out"</span>
    <button class="small" disabled={not tools.can_add_area} on.click={tools.add_area(:oval)}>
      <Icon name={icons.circle_dashed}/>"Oval"
    </button>
    <button class="small" disabled={not tools.can_add_area} on.click={tools.add_area(:box)}>
      <Icon name={icons.square_dashed}/>"Box"
    </button>
    <button class="small" disabled={not tools.can_add_area} on.click={tools.add_area(:badge)}>
      <Icon name={icons.timer}/>"Badge"
    </button>
    <button
      class="small icon"
      aria-label="Remove"
      data-tip="Remove the selected area or point"
      disabled={not studio.can_remove}
      on.click={studio.remove_selected()}
    >
      <Icon name={icons.trash_2}/>
    </button>
  </div>
}
