// The controls for how the letters look.
import uploads
import ../rules/design { Color, Face, Outline, Shadow, SizeLimit, Tracking }
import ../state/fonts
import ../state/own_font
import ../state/studio

table Scheme | label: Str        | fill: Literal | edge: Literal {
  yellow     | "Yellow on plum"  | "#ffe83d"     | "#1d0b2b"
  white      | "White on black"  | "#ffffff"     | "#000000"
  red        | "Red on white"    | "#e0182d"     | "#ffffff"
  mint       | "Mint on navy"    | "#6dffc4"     | "#08204a"
  black      | "Black on yellow" | "#141414"     | "#ffe83d"
}

pub view Lettering() {
  <section class="panel" aria-labelledby="lettering-title">
    <header>
      <h2 id="lettering-title">"Lettering"</h2>
      <uploads.FileButton
        class="link small"
        accept=".ttf,.otf,.woff,.woff2"
        multiple={false}
        on.files={own_font.open(value.first() else return)}
      >
        "Use your own font"
      </uploads.FileButton>
    </header>
    <Faces/>
    if studio.has_several_lines { <h3 class="muted">"For line {studio.current + 1}"</h3> }
    <Colors/>
    <Slider
      label="Largest size"
      amount={studio.current_line.max_size}
      least={30}
      most={300}
      unit=" px"
      on.slide={set_max_size(value)}
    />
    if studio.has_several_lines { <h3 class="muted">"For every line"</h3> }
    <Slider
      label="Outline"
      amount={studio.design.outline}
      least={0}
      most={12}
      unit="%"
      on.slide={set_outline(value)}
    />
    <Slider
      label="Shadow"
      amount={studio.design.shadow}
      least={0}
      most={20}
      unit="%"
      on.slide={set_shadow(value)}
    />
    <Slider
      label="Spacing"
      amount={studio.design.tracking}
      least={0}
      most={40}
      unit="%"
      on.slide={set_tracking(value)}
    />
    <label>
      <input
        type="checkbox"
        role="switch"
        checked={studio.design.may_jump}
        on.change={studio.change(it => it.may_jump = checked)}
      />
      "Let words jump over blocked areas"
    </label>
  </section>
}

view Faces() {
  <div class="segmented faces" role="group" aria-label="Font">
    for face in Face.all {
      if face == :own and own_font.status is not :loaded(_, _) { continue }
      <button
        class="face-{face.name}"
        aria-pressed={fonts.face == face}
        on.click={studio.change(it => it.face = face)}
      >
        {face.label}
      </button>
    }
  </div>
}

view Colors() {
  <div class="colors" role="group" aria-label="Colors">
    for scheme in Scheme.all {
      <button
        class="plain swatch"
        aria-label={scheme.label}
        aria-pressed={
          studio.current_line.fill == scheme.fill and studio.current_line.edge == scheme.edge
        }
        style.background-color={scheme.fill}
        style.border-color={scheme.edge}
        on.click={use_scheme(scheme)}
      ></button>
    }
    <label class="end">
      "Fill" <input type="color" value={studio.current_line.fill} on.input={set_fill(value)}/>
    </label>
    <label>
      "Edge" <input type="color" value={studio.current_line.edge} on.input={set_edge(value)}/>
    </label>
  </div>
}

view Slider(label: Str, amount: Int, least: Int, most: Int, unit: Str, on.slide: Int) {
  <div class="slider">
    <span aria-hidden="true">{label}</span>
    <input
      type="range"
      aria-label={label}
      min={least}
      max={most}
      value={amount}
      on.input={on.slide(value)}
    />
    <span class="amount muted" aria-hidden="true">"{amount}{unit}"</span>
  </div>
}

fn use_scheme(scheme: Scheme) {
  fill = Color.of(scheme.fill) else panic("a scheme's colors are in hex")
  edge = Color.of(scheme.edge) else panic("a scheme's colors are in hex")
  studio.change_line(it => (it.fill, it.edge) = (fill, edge))
}

fn set_fill(color: Color) { studio.change_line(it => it.fill = color, part_of: :fill) }
fn set_edge(color: Color) { studio.change_line(it => it.edge = color, part_of: :edge) }

fn set_max_size(pixels: Int) {
  limit = SizeLimit.of(pixels) else return
  studio.change_line(it => it.max_size = limit, part_of: :max_size)
}

fn set_outline(percent: Int) {
  outline = Outline.of(percent) else return
  studio.change(it => it.outline = outline, part_of: :outline)
}

fn set_shadow(percent: Int) {
  shadow = Shadow.of(percent) else return
  studio.change(it => it.shadow = shadow, part_of: :shadow)
}

fn set_tracking(percent: Int) {
  tracking = Tracking.of(percent) else return
  studio.change(it => it.tracking = tracking, part_of: :tracking)
}
