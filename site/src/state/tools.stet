// What the buttons above the stage do.
import widgets/toasts
import ../rules/area { Kind }
import ../rules/artwork { measured_briefs }
import ../rules/design { Route, max_areas, max_lines }
import ../rules/editing
import ../rules/headline { is_blank }
import ../rules/lines
import ../rules/stack { stacked }
import ../rules/wrap { around_subject, subject_of }
import ./fitting
import ./fonts
import ./own_font
import ./studio

// While this is on, the next stroke on the stage becomes the path.
pub var is_drawing = false

pub var shows_guides = true

pub live awaits_stroke = @is_drawing and studio.drag is none
pub live can_add_area = studio.design.areas.size < max_areas
pub live is_line_blank = is_blank(studio.current_line.text)
pub live can_add_line = studio.design.lines.size < max_lines

pub fn add_line() {
  studio.change(it => lines.add_line(edit it))
  go_to_field(studio.design.lines.size - 1)
}

// The line that was current stays so, unless it's the one that goes.
pub fn remove_line(line: Size) {
  next = if studio.current > line { studio.current - 1 } else { studio.current }
  studio.change(it => lines.remove_line(edit it, line))
  go_to_field(min(next, studio.design.lines.size - 1))
}

fn go_to_field(line: Size) {
  studio.choose_line(line)
  Window.focus("line-{line + 1}")
}

pub fn toggle_drawing() {
  studio.let_go()
  @is_drawing = not @is_drawing
  @shows_guides = true
}

// Something that can't be seen mustn't stay selected, or a key could move or remove it.
pub fn toggle_guides() {
  studio.let_go()
  @is_drawing = false
  @shows_guides = not @shows_guides
}

pub fn stop_drawing() { @is_drawing = false }

pub fn use_path(path: Route) {
  stop_drawing()
  studio.change_line(it => it.path = path)
}

pub fn reverse_path() { use_path(studio.current_line.path.reversed()) }

pub fn wrap_subject() {
  if subject_of(studio.design) is none {
    return toasts.show("Block out the subject with an oval or a box first.")
  }

  briefs = measured_briefs(studio.design, own_font.status, fonts.measured) else return
  match around_subject(studio.design, briefs, studio.current) {
    some(path) => use_path(path)
    none => {
      what = if studio.has_several_lines { "line {studio.current + 1}" } else { "this headline" }
      refuse([studio.current], "No arc round the subject has room for {what}.")
    }
  }
}

pub fn stack() {
  if measured_briefs(studio.design, own_font.status, fonts.measured) is none { return }
  found = stacked(studio.design, fonts.measured.metrics) else {
    every_line: List<Size> = List.filled_by(studio.design.lines.size, line => line)
    return refuse(every_line, "Stack found no room for this headline.")
  }

  stop_drawing()
  studio.change(it => it = found)
}

// Says why a tool couldn't set these lines. It blames the room only if nothing else is wrong.
fn refuse(tried: [Size], no_room: Str) {
  flaw = fitting.refusal?.first_flaw(tried)
  toasts.show(flaw.map(it => "{it.summary()}.") else no_room, kind: :warning)
}

pub fn add_area(kind: Kind) {
  stop_drawing()
  @shows_guides = true
  studio.change(it => editing.add_area(edit it, kind))
  studio.select(:area(studio.design.areas.size - 1))

  // The arrow keys then move the new area.
  Window.focus("stage")
}
