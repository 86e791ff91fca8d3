// A drag on the stage, from the press until the pointer is let go.
import ./design { Design }
import ./editing { Handle, Step }
import ./point { Point }
import ./tracing { from_stroke }

pub type Intent = move(Handle) | draw_path(line: Size)

// The design is worked out afresh from how it was at the press, so a drag that's pushed against an
// edge and brought back leaves no trace.
pub type Gesture { pub readonly intent: Intent, before: Design, pub readonly trail: List<Point> }
  where trail.size > 0

pub fn Gesture.new(intent: Intent, take before: Design, at: Point) -> Gesture {
  Gesture { intent, before, trail: [at] }
}

pub fn Gesture.follow(edit self, to: Point) { @trail.push(to) }

// The design as it would be if the pointer were let go now.
pub fn Gesture.design(self) -> Design {
  (start, end) = (@trail[0], @trail[@trail.size - 1])
  var design = @before
  match @intent {
    :move(handle) => editing.move(edit design, handle, Step.between(start, end))
    :draw_path(line) => if from_stroke(@trail) is some(path) { design.lines[line].path = path }
  }

  design
}

// What's left selected afterward.
pub fn Gesture.selection(self) -> Handle? {
  match @intent {
    :move(handle) => editing.selection_after(handle)
    :draw_path(_) => none
  }
}
