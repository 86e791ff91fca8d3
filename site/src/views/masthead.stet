import icons { Icon }
import widgets/menus
import ../rules/design { sample }
import ../state/exports
import ../state/fitting
import ../state/studio

pub view Masthead() {
  <header class="masthead">
    <img src="/icon.svg" alt="" width="26" height="26"/>
    <h1>"Curved Headline Fitter"</h1>
    <button
      class="ghost icon"
      aria-label="Start over"
      data-tip="Start over from the sample design"
      on.click={start_over()}
    >
      <Icon name={icons.eraser}/>
    </button>
    <button
      class="ghost icon"
      aria-label="Undo"
      data-tip="Undo"
      disabled={not studio.can_undo}
      on.click={studio.go_back()}
    >
      <Icon name={icons.undo_2}/>
    </button>
    <button
      class="ghost icon"
      aria-label="Redo"
      data-tip="Redo"
      disabled={not studio.can_redo}
      on.click={studio.go_forward()}
    >
      <Icon name={icons.redo_2}/>
    </button>
    <ExportMenu/>
  </header>
}

fn start_over() {
  studio.change(it => it = sample)
  studio.let_go()
}

view ExportMenu() {
  <menus.Menu class="primary" disabled={fitting.composition is none}>
    view label() { <Icon name={icons.download}/>"Export" }
    <menus.MenuItem on.click={exports.save_thumbnail()}>"Thumbnail as PNG"</menus.MenuItem>
    <menus.MenuItem on.click={exports.save_letters()}>"Letters alone as PNG"</menus.MenuItem>
    <menus.MenuItem on.click={exports.save_json()}>"Positions and angles as JSON"</menus.MenuItem>
    <menus.MenuItem on.click={exports.save_csv()}>"Positions and angles as CSV"</menus.MenuItem>
  </menus.Menu>
}
