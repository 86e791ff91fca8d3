import uploads
import widgets/shortcuts { Command }
import widgets/toasts
import widgets/tooltips
import ./state/exports
import ./state/fonts { BrowserFonts, FontFiles }
import ./state/studio
import ./state/tools
import ./views/fallbacks { Fallbacks }
import ./views/inputs { Inputs, use_picture }
import ./views/legend { Legend }
import ./views/lettering { Lettering }
import ./views/letters { Letters }
import ./views/masthead { Masthead }
import ./views/previews { Previews }
import ./views/stage { Stage }
import ./views/toolbar { Toolbar }
import ./views/verdict { Verdict }

with FontFiles = BrowserFonts {}

// Nothing is downloaded except by way of the functions that have claims about it.
claim never uses Files.download except [
  exports.save_json,
  exports.save_csv,
  exports.save_thumbnail,
  exports.save_letters,
]

type Shortcut = undo | redo | let_go

const commands: List<Command<Shortcut>> = [
  Command { id: :undo, label: "Undo", keys: "mod+z" },
  Command { id: :redo, label: "Redo", keys: "mod+shift+z" },
  Command { id: :redo, label: "Redo", keys: "mod+y" },
  Command { id: :let_go, label: "Cancel the drag", keys: "escape" },
]

fn run(shortcut: Shortcut) {
  match shortcut {
    :undo => studio.go_back()
    :redo => studio.go_forward()
    :let_go => {
      studio.let_go()
      tools.stop_drawing()
    }
  }
}

view Page() {
  var listener = shortcuts.Listener()
  var is_composing = false

  // The listener would leave Undo and Redo to a text field, whose own history knows only of typing.
  fn use_key(event: KeyEvent) {
    if @listener.press(KeyEvent { ..event, in_text_field: false }, commands) is some(id) { run(id) }
  }

  // The browser's menus reach that history too, and so does a key that an input method passes on.
  fn replace_browser_undo(event: TextEvent) {
    shortcut: Shortcut = match event.input_type {
      "historyUndo" => :undo
      "historyRedo" => :redo
      else => return
    }

    event.prevent_default()
    if not @is_composing { run(shortcut) }
  }

  <div
    class="app dark"
    on.keydown={use_key(event)}
    on.beforeinput={replace_browser_undo(event)}
    on.compositionstart={@is_composing = true}
    on.compositionend={@is_composing = false}
  >
    <Masthead/>
    <main>
      <section class="workbench" aria-label="Thumbnail">
        <Inputs/>
        <Toolbar/>
        <uploads.DropZone on.files={use_picture(value)}><Stage/></uploads.DropZone>
        <Verdict/>
        <Fallbacks/>
        if tools.shows_guides { <Legend/> }
        <Letters/>
      </section>
      <aside><Previews/><Lettering/></aside>
    </main>
    <toasts.ToastList/>
    <tooltips.Tooltips/>
  </div>
}
