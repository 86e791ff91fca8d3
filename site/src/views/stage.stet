// The thumbnail at full size, with the guides that are dragged to edit it.
import ../rules/area { frame_height, frame_width }
import ../rules/editing { Handle }
import ../rules/point { Point }
import ../state/backdrop
import ../state/fitting
import ../state/painter
import ../state/studio
import ../state/tools
import ./boxes { LetterBoxes, Unpainted }
import ./guides { AreaGuides, CornerMarks, OtherPaths, PathGuide, focus_selected, step_for }
import ./picture { Picture }

pub view Stage() {
  // A press reaches its handle first, and then the stage, which knows where it was.
  var pressed: Handle? = none

  fn press(event: PointerEvent) {
    handle = @pressed.take()
    if event.button != 0 or studio.drag is not none { return }
    if tools.is_drawing {
      return studio.start_drag(event.id, :draw_path(studio.current), position_of(event))
    }

    match handle {
      some(held) => studio.start_drag(event.id, :move(held), position_of(event))
      none => studio.let_go()
    }
  }

  <div class="stage">
    <Picture
      scene={painter.scene}
      width={backdrop.width}
      height={backdrop.height}
      aria-label="The thumbnail"
    />
    <svg
      id="stage"
      class.drawing={tools.is_drawing}
      viewBox="0 0 {frame_width} {frame_height}"
      role="group"
      aria-label="Path and blocked areas"
      tabindex="-1"
      on.pointerdown={press(event)}
      on.pointermove={studio.continue_drag(event.id, position_of(event))}
      on.pointerup={release(event)}
      on.pointercancel={if studio.drag?.pointer == event.id { studio.let_go() }}
      on.keydown={use_key(event)}
    >
      if tools.shows_guides { <Guides on.press={@pressed = value}/> }
    </svg>
    if tools.awaits_stroke {
      <p class="prompt">"Drag across the picture, from the first letter to the last."</p>
    } else if fitting.refusal is some(refusal) {
      <p class="prompt problem">{refusal.reason.summary()}</p>
    }
  </div>
}

view Guides(on.press: Handle) {
  <AreaGuides on.press={on.press(value)}/>
  match fitting.outcome {
    some(:fitted(composition)) => {
      for (line, layout) in composition.lines() key line { <LetterBoxes layout={layout}/> }
    }
    some(:refused(refusal)) => {
      for line, fit in refusal.fits key line { <Unpainted fit={fit}/> }
    }
    else => {}
  }
  if studio.has_several_lines { <OtherPaths on.press={on.press(value)}/> }
  if not tools.awaits_stroke { <PathGuide on.press={on.press(value)}/> }
  <CornerMarks on.press={on.press(value)}/>
}

fn release(event: PointerEvent) {
  if studio.drag?.pointer != event.id { return }
  studio.finish_drag(event.id)
  tools.stop_drawing()
  focus_selected()
}

fn position_of(event: PointerEvent) -> Point {
  Point { x: event.x, y: event.y } * (F64(frame_width) / event.width)
}

fn use_key(event: KeyEvent) {
  if studio.selected is none or event.ctrl or event.meta or event.alt { return }
  if step_for(event) is some(step) {
    studio.nudge(step)
    focus_selected()
  } else if event.key is "Delete" | "Backspace" {
    studio.remove_selected()
  } else {
    return
  }

  event.prevent_default()
}
