// The picture behind the headline.
import browser

// The stage has more pixels than the thumbnail, so that it's sharp on a fine screen. The picture is
// scaled to match once, and not at every repaint.
pub const width = 1920
pub const height = 1080

pub var image: ImageBitmap? = none

task load {
  sample = document.create_element("img")
  sample.src = "/sample.svg"
  await sample.decode() catch _ { return }
  @image = filling_the_frame(sample)
}

// A picture of another shape is cropped about its middle.
fn filling_the_frame(picture: HTMLImageElement) -> ImageBitmap {
  (own_width, own_height) = (F64(picture.natural_width), F64(picture.natural_height))
  scale = max(F64(width) / own_width, F64(height) / own_height)
  canvas = OffscreenCanvas(width, height)
  pen = canvas.get_context("2d") else panic("a new canvas has a 2D context")
  pen.image_smoothing_quality = :high
  pen.translate(width / 2, height / 2)
  pen.scale(scale, scale)
  pen.draw_image(picture, -own_width / 2.0, -own_height / 2.0, own_width, own_height)
  canvas.transfer_to_image_bitmap()
}
