// The picture behind the headline. The artist's own is kept in the browser, and never sent
// anywhere.
import browser
import storage
import widgets/toasts
import ../rules/area { frame_height, frame_width }
import ./offscreen { new_pen }

// The stage has more pixels than the thumbnail, so that it's sharp on a fine screen. The picture is
// scaled to match once, and not at every repaint.
pub const width = 1920
pub const height = 1080

const storage_key = "picture"

pub type Source = last_used | chosen(File) | sample

// `unscaled` is the middle of a picture that needs no scaling for the thumbnail, where `scaled`
// would blur it. The sample has no image until it has loaded.
type Backdrop = sample(ImageBitmap?) | own(scaled: ImageBitmap, unscaled: ImageBitmap?)

var shown = Backdrop.sample(none)

pub live is_own = @shown is :own(_, _)

pub live for_screen: ImageBitmap? = match @shown {
  :sample(image) => image
  :own(scaled, _) => scaled
}

pub live for_thumbnail = if @shown is :own(_, some(unscaled)) {
  some(unscaled)
} else {
  @for_screen
}

task restore { show(:last_used) }
live other_tabs = storage.watch(storage_key, on.outside_change: show(:last_used))

// The calls are queued, so a picture that's slow to load can't replace a later choice.
pub action show(source: Source) {
  queue if running

  match source {
    :last_used => {
      if await Storage.get_file(storage_key) is :found(file) and await show_file(file) { return }
      await show_sample()
    }
    :chosen(file) => await choose(file)
    :sample => {
      await show_sample()
      _ = await Storage.set_file(storage_key, none)
    }
  }
}

fn choose(file: File) {
  if not await show_file(file) {
    return toasts.show("{Files.name(file)} couldn’t be opened as a picture.", kind: :error)
  }

  if await Storage.set_file(storage_key, file) {
    toasts.show("Now move the blocked areas over your subject.")
  } else {
    toasts.show("The picture couldn’t be saved, so it will be gone after a reload.", kind: :warning)
  }
}

fn show_file(file: File) -> Bool {
  picture = await window.create_image_bitmap(file) catch _ { return false }
  @shown = :own(scaled: filling_the_frame(picture), unscaled: unscaled_middle(picture))
  picture.close()
  true
}

fn show_sample() {
  image = await sample_picture() catch _ { none }
  @shown = :sample(image)
}

fn sample_picture() -> ImageBitmap? {
  element = document.create_element("img")
  element.src = "/sample.svg"
  await element.decode()
  await window.create_image_bitmap(element)
}

// A picture of another shape is cropped about its middle.
fn filling_the_frame(picture: ImageBitmap) -> ImageBitmap {
  (own_width, own_height) = (F64(picture.width), F64(picture.height))
  scale = max(F64(width) / own_width, F64(height) / own_height)
  pen = new_pen(width, height)
  pen.image_smoothing_quality = :high
  pen.translate(width / 2, height / 2)
  pen.scale(scale, scale)
  pen.draw_image(picture, -own_width / 2.0, -own_height / 2.0, own_width, own_height)
  pen.canvas.transfer_to_image_bitmap()
}

// It's none unless the picture just fills the frame, across or down. The crop is at whole pixels.
fn unscaled_middle(picture: ImageBitmap) -> ImageBitmap? {
  (spare_width, spare_height) = (picture.width - frame_width, picture.height - frame_height)
  if min(spare_width, spare_height) != 0 { return none }
  pen = new_pen(frame_width, frame_height)
  pen.draw_image(picture, -spare_width / 2, -spare_height / 2)
  pen.canvas.transfer_to_image_bitmap()
}
