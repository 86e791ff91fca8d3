// The table of every letter's position and angle.
import icons { Icon }
import extra/data_table
import ../rules/composition { Composition }
import ../rules/report { Row }
import ../state/fitting

pub view Letters() {
  var is_open = false

  <div class="panel">
    <button class="ghost small" aria-expanded={@is_open} on.click={@is_open = not @is_open}>
      <Icon name={if @is_open { icons.chevron_down } else { icons.chevron_right }}/>
      "Every letter’s position and angle"
    </button>

    // The table would slow each drag, so it's only drawn while it can be seen.
    if @is_open {
      match fitting.composition {
        some(composition) => <LetterTable composition={composition}/>
        none => <p class="muted">"They’ll be listed here once the headline fits."</p>
      }
    }
  </div>
}

view LetterTable(composition: Composition) {
  live columns = [
    data_table.column("number", "No.", numeric: true),
    data_table.column("character", "Character"),
    data_table.column("x", "x", numeric: true),
    data_table.column("y", "y", numeric: true),
    data_table.column("angle", "Angle", numeric: true),
    data_table.column("opened", "Extra gap", numeric: true),
    data_table.column("line", "Line", numeric: true),
  ]
  live table =
    data_table.table(report.rows(composition), row => "{row.number}", @columns, is_paged: false)

  <p class="muted">
    "x and y are the middle of a letter’s baseline, in pixels from the top left of the 1280 × 720 picture. Angles are clockwise."
  </p>
  <data_table.Table table={@table} label="Letters" cards={false} style.max-height="24rem">
    view cell(row, field) { {cell_text(row, field)} }
  </data_table.Table>
}

fn cell_text(row: Row, field: Str) -> Text {
  match field {
    "number" => "{row.number}"
    "character" => if row.character.is_blank() { "space" } else { row.character }
    "line" => "{row.line}"
    "x" => row.x.to_fixed(2)
    "y" => row.y.to_fixed(2)
    "angle" => "{row.angle.to_fixed(2)}°"
    else => if row.opened > 0.0 { "{row.opened.to_fixed(1)} px" } else { "–" }
  }
}
