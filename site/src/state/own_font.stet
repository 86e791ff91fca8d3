// A font file that the artist has brought, which is kept in the browser.
import browser
import storage
import widgets/toasts
import ../rules/font { OwnFont }
import ./studio

const storage_key = "font"

pub var status = OwnFont.restoring
var files_tried = 0

task restore { open(none) }
live other_tabs = storage.watch(storage_key, on.outside_change: open(none))

// Opens a file, or else the one that was last used. The calls are queued, so the latest wins.
pub action open(chosen: File?) {
  queue if running

  file = chosen else {
    if await Storage.get_file(storage_key) is :found(stored) { _ = await install(stored) }
    if @status is :restoring { @status = :missing }
    return
  }

  if not await install(file) {
    return toasts.show("{Files.name(file)} couldn’t be opened as a font.", kind: :error)
  }

  studio.change(it => it.face = :own)
  if not await Storage.set_file(storage_key, file) {
    toasts.show("The font couldn’t be saved, so it will be gone after a reload.", kind: :warning)
  }
}

fn install(file: File) -> Bool {
  bytes = await Files.read_bytes(file) else return false
  @files_tried += 1
  css_family = "own-font-{@files_tried}"
  face = await FontFace(css_family, Uint8Array(bytes)).load() catch _ { return false }
  document.fonts.add(face)
  @status = :loaded(file_name: Files.name(file), css_family: css_family)
  true
}
