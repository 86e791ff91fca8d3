// The picture behind the headline.
import browser

pub var image: ImageBitmap? = none

task load {
  sample = document.create_element("img")
  sample.src = "/sample.svg"
  await sample.decode() catch _ { return }
  @image = await window.create_image_bitmap(sample)
}
