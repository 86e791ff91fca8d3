// What the buttons above the stage do.
import widgets/toasts
import ../rules/area { Kind }
import ../rules/artwork { measured_briefs }
import ../rules/design { Route, max_areas }
import ../rules/editing
import ../rules/paths
import ./fonts
import ./own_font
import ./studio

// While this is on, the next stroke on the stage becomes the path.
pub var is_drawing = false

pub var shows_guides = true

pub live awaits_stroke = @is_drawing and studio.drag is none
pub live can_add_area = studio.design.areas.size < max_areas

pub fn toggle_drawing() {
  studio.let_go()
  @is_drawing = not @is_drawing
  @shows_guides = true
}

// Something that can't be seen mustn't stay selected, or a key could move or remove it.
pub fn toggle_guides() {
  studio.let_go()
  @is_drawing = false
  @shows_guides = not @shows_guides
}

pub fn stop_drawing() { @is_drawing = false }

pub fn use_path(path: Route) {
  stop_drawing()
  studio.change_line(it => it.path = path)
}

pub fn reverse_path() { use_path(studio.line.path.reversed()) }

pub fn wrap_subject() {
  if paths.subject_of(studio.design) is none {
    return toasts.show("Block out the subject with an oval or a box first.")
  }

  briefs = measured_briefs(studio.design, own_font.status, fonts.measured) else return
  match paths.around_subject(studio.design, briefs[0].headline) {
    some(path) => use_path(path)
    none => toasts.show("No arc round the subject has room for this headline.", kind: :warning)
  }
}

pub fn add_area(kind: Kind) {
  stop_drawing()
  @shows_guides = true
  studio.change(it => editing.add_area(edit it, kind))
  studio.select(:area(studio.design.areas.size - 1))

  // The arrow keys then move the new area.
  Window.focus("stage")
}
