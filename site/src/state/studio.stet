// The design that's being worked on, with its history. Every change to it is saved at once.
import storage
import extra/undo
import ../rules/design { Design, sample }

// Changes of one kind that follow each other quickly are undone together.
pub type Burst = typing

live saved = storage.slot("design", sample, on.outside_change: take_saved())

pub var design = @saved.value
var history = undo.History<Design>.new(max_steps: 200)
var burst: Burst? = none

pub live can_undo = @history.can_undo()
pub live can_redo = @history.can_redo()

pub fn change(make_change: fn(edit Design), part_of: Burst? = none) {
  before = copy @design
  make_change(edit @design)
  if @design == before { return }

  if part_of is none or part_of != @burst { @history.record(before) }
  @burst = part_of
  end_burst_soon()
  @saved.set(@design)
}

action end_burst_soon() {
  restart if running

  await sleep(1s)
  @burst = none
}

pub fn go_back() {
  @burst = none
  if @history.undo(edit @design) { @saved.set(@design) }
}

pub fn go_forward() {
  @burst = none
  if @history.redo(edit @design) { @saved.set(@design) }
}

// Another tab has changed the design. The history goes, or Undo would erase that tab's work.
fn take_saved() {
  @design = @saved.value
  @history.clear()
  @burst = none
}
