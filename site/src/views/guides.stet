// The path and the blocked areas, as they're drawn over the thumbnail.
import ../rules/area { Area, Pixel }
import ../rules/curve { pieces_through }
import ../rules/design { max_points }
import ../rules/editing { Handle, Step }
import ../rules/point { Point }
import ../state/studio

const corner_names = ["Top left", "Top right", "Bottom right", "Bottom left"]

live selected_area: Size? = if studio.selected is some(:area(i) | :corner(i, _)) { i } else { none }

pub view AreaGuides(on.press: Handle) {
  <defs>
    <pattern
      id="hatch"
      width="14"
      height="14"
      patternUnits="userSpaceOnUse"
      patternTransform="rotate(45)"
    >
      <rect class="hatch-ground" width="14" height="14"/>
      <rect class="hatch-line" width="2" height="14"/>
    </pattern>
  </defs>
  for i, area in studio.design.areas key i {
    <Grip handle={:area(i)} label="{area.kind.label} {i + 1}" on.press={on.press(value)}>
      <AreaOutline area={area}/>
    </Grip>
    if @selected_area == i {
      for which, corner in area.corners() key which {
        <Grip
          handle={:corner(i, which)}
          label="{corner_names[which]} corner"
          on.press={on.press(value)}
        >
          <Knob at={corner}></Knob>
        </Grip>
      }
    }
  }
}

// The Tab key reaches an area's corners just after the area. The pointer needs them on top of
// everything else, so they're drawn here.
pub view CornerMarks(on.press: Handle) {
  i = @selected_area else return

  for which, corner in studio.design.areas[i].corners() key which {
    <g class="grip" on.pointerdown={on.press(:corner(i, which))}>
      <Knob at={corner}><rect class="corner" x="-8" y="-8" width="16" height="16"/></Knob>
    </g>
  }
}

view AreaOutline(area: Area) {
  (width, height) = (F64(area.width()), F64(area.height()))
  center = area.center()

  if area.kind == :oval {
    <ellipse class="area" cx={center.x} cy={center.y} rx={width / 2.0} ry={height / 2.0}/>
  } else {
    <rect class="area" x={area.left} y={area.top} width={width} height={height}/>
  }
  if area.kind == :badge {
    <text class="badge-name" x={center.x} y={center.y} font-size={min(width / 4.5, height / 2.5)}>
      "badge"
    </text>
  }
}

// Lets the pointer pick up any line's path, which makes that line current. The current one's is
// only hidden, so that a finger that has just pressed it isn't lost.
pub view OtherPaths(on.press: Handle) {
  for i, line in studio.design.lines key i {
    outline = path_data(line.points())
    <g class="grip other-path" class.covered={i == studio.current}>
      <g on.pointerdown={on.press(:path(i))}>
        <path class="reach" d={outline}/>
        <path class="casing" d={outline}/>
        <path class="dashes" d={outline}/>
      </g>
      for which, point in line.path key which {
        <g on.pointerdown={on.press(:point(i, which))}>
          <Knob at={point}>
            <circle class="idle-point" r={if which == 0 { 11 } else { 6 }}/>
            if which == 0 { <text class="line-number">"{i + 1}"</text> }
          </Knob>
        </g>
      }
    </g>
  }
}

// The current line's path.
pub view PathGuide(on.press: Handle) {
  live outline = path_data(studio.current_line.points())

  <Grip handle={:path(studio.current)} label="Whole path" on.press={on.press(value)}>
    <path class="reach" d={@outline}/>
    <path class="casing" d={@outline}/>
    <path class="line" d={@outline}/>
  </Grip>
  if studio.current_line.path.size < max_points {
    for i, midpoint in editing.midpoints(studio.current_line) key i {
      <Grip
        handle={:midpoint(studio.current, i)}
        label="Add a point after point {i + 1}"
        on.press={on.press(value)}
      >
        <Knob at={midpoint}>
          <circle class="midpoint" r="9"/>
          <path class="plus" d="M -5 0 H 5 M 0 -5 V 5"/>
        </Knob>
      </Grip>
    }
  }
  for i, point in studio.current_line.path key i {
    <Grip handle={:point(studio.current, i)} label="Point {i + 1}" on.press={on.press(value)}>
      <Knob at={point}><circle class="point" r="11"/></Knob>
    </Grip>
  }
}

fn path_data(points: [Point]) -> Text {
  curves =
    pieces_through(points).map(it => "C {pair(it.pull_out)} {pair(it.pull_in)} {pair(it.to)}")
  "M {pair(points[0])} {curves.join(" ")}"
}

fn pair(point: Point) -> Text { "{point.x.round_to(1)},{point.y.round_to(1)}" }

// How far a key nudges a handle. A nudge of nothing still turns a midpoint into a point.
pub fn step_for(event: KeyEvent) -> Step? {
  distance = if event.shift { 20 } else { 2 }
  match event.key {
    "ArrowLeft" => Step { x: -distance, y: 0 }
    "ArrowRight" => Step { x: distance, y: 0 }
    "ArrowUp" => Step { x: 0, y: -distance }
    "ArrowDown" => Step { x: 0, y: distance }
    "Enter" | " " => Step { x: 0, y: 0 }
    else => none
  }
}

// What was just moved may not have the focus, as when a midpoint has become a point.
pub fn focus_selected() {
  if studio.selected is not none { Window.focus("selected-grip") }
}

// Lets a handle be picked up with the pointer, or selected with the Tab key. It can lose the
// selection and keep the focus, so a key that nudges selects it again on its way to the stage.
view Grip(handle: Handle, label: Str, children: view(), on.press: Handle) {
  <g
    id={if studio.selected == handle { "selected-grip" } else { none }}
    class="grip"
    class.selected={studio.selected == handle}
    role="button"
    aria-label={label}
    tabindex="0"
    on.pointerdown={on.press(handle)}
    on.focus={studio.select(handle)}
    on.keydown={if step_for(event) is not none { studio.select(handle) }}
  >
    children()
  </g>
}

// A small mark with room round it for a fingertip.
view Knob(at: Pixel, children: view()) {
  <g transform="translate({at.x} {at.y})">
    <g class="knob"><circle class="halo" r="18"/>children()</g>
  </g>
}
