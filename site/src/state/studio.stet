// The design that's being worked on, with its history, the drag that's under way and the selection.
// Every finished change is saved at once.
import storage
import extra/undo
import ../rules/design { Design, Line, sample }
import ../rules/editing { Handle, Step }
import ../rules/gesture { Gesture, Intent }
import ../rules/point { Point }

// Changes of one kind that follow each other quickly are undone together.
pub type Burst = typing | nudging(Handle) | fill | edge | max_size | outline | shadow | tracking

// `pointer` tells the finger that's dragging from any other that touches the stage.
pub data Drag { pointer: Int, gesture: Gesture }

live saved = storage.slot("design", sample, on.outside_change: take_saved())

var settled = @saved.value
var history = undo.History<Design>.new(max_steps: 200)
var burst: Burst? = none
pub var drag: Drag? = none
pub var selected: Handle? = none

// The position of the line that the path tools and a line's own settings change.
pub var current: Size = 0

pub live design = if @drag is some(drag) { drag.gesture.design() } else { @settled }
pub live current_line = @design.lines[@current]
pub live has_several_lines = @design.lines.size > 1
pub live shows_sample_instead = @saved.is_unreadable and @settled == sample
pub live can_undo = @history.can_undo()
pub live can_redo = @history.can_redo()
pub live can_remove = @selected is some(handle) and editing.can_remove(@design, handle)

// Makes a change to what's on the screen. A drag that's under way ends where it is.
pub fn change(make_change: fn(edit Design), part_of: Burst? = none) {
  var changed = @design
  @drag = none
  make_change(edit changed)
  if changed == @settled { return }

  if part_of is none or part_of != @burst { @history.record(@settled) }
  settle(changed)
  @burst = part_of
  end_burst_soon()
}

pub fn change_line(make_change: fn(edit Line), part_of: Burst? = none) {
  change(it => make_change(edit it.lines[@current]), part_of: part_of)
}

// A handle is known by its number, so the selection lasts only while those stay the same.
fn settle(take changed: Design) {
  if changed.lines.map(it => it.path.size) != @settled.lines.map(it => it.path.size)
      or changed.areas.size != @settled.areas.size {
    @selected = none
  }

  @settled = changed
  keep_a_line_current()
  @saved.set(@settled)
}

fn keep_a_line_current() { @current = min(@current, @settled.lines.size - 1) }

// A burst ends here, so that changes to two lines are never undone together.
pub fn choose_line(line: Size) {
  if line == @current { return }
  @current = line
  @burst = none
  if @selected?.line() is not none { @selected = none }
}

fn set_selection(handle: Handle?) {
  if handle?.line() is some(line) { choose_line(line) }
  @selected = handle
}

action end_burst_soon() {
  restart if running

  await sleep(1s)
  @burst = none
}

pub fn start_drag(pointer: Int, intent: Intent, at: Point) {
  @drag = Drag { pointer, gesture: Gesture(intent, @settled, at) }
  set_selection(@drag?.gesture.selection())
}

pub fn continue_drag(pointer: Int, to: Point) {
  if edit @drag is some(drag) and drag.pointer == pointer { drag.gesture.follow(to) }
}

pub fn finish_drag(pointer: Int) {
  if @drag?.pointer != pointer { return }
  selection = @drag?.gesture.selection()
  change(_ => {})
  set_selection(selection)
}

// Drops the drag and the selection, which puts back whatever was being dragged.
pub fn let_go() {
  @drag = none
  @selected = none
  @burst = none
}

pub fn select(handle: Handle) {
  if @drag is none { set_selection(handle) }
}

pub fn nudge(step: Step) {
  if @drag is not none { return }
  handle = @selected else return
  change(it => editing.move(edit it, handle, step), part_of: :nudging(handle))
  @selected = editing.selection_after(handle)
}

pub fn remove_selected() {
  handle = copy @selected else return
  if not @can_remove { return }
  change(it => editing.remove(edit it, handle))
  @selected = none
}

// In the middle of a drag, the drag is what's undone.
pub fn go_back() {
  if @drag is not none { return let_go() }
  @burst = none
  var earlier = @settled
  if @history.undo(edit earlier) { settle(earlier) }
}

pub fn go_forward() {
  if @drag is not none { let_go() }
  @burst = none
  var later = @settled
  if @history.redo(edit later) { settle(later) }
}

// Another tab has changed the design. The history goes, or Undo would erase that tab's work.
fn take_saved() {
  let_go()
  @settled = @saved.value
  keep_a_line_current()
  @history.clear()
}
