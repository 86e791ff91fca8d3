// Paints the thumbnail on a canvas of any size.
import browser
import ../rules/area { frame_height, frame_width }
import ../rules/design { Color }
import ../rules/layout { Layout }
import ./backdrop
import ./fitting
import ./fonts { em }
import ./studio

// All that a picture depends on. Letters can only come from a layout that has been accepted.
pub data Scene { image: ImageBitmap?, layout: Layout?, font: Text, fill: Color, edge: Color }

pub live scene = Scene {
  image: backdrop.image,
  layout: fitting.layout,
  font: fonts.measured.font.css,
  fill: studio.design.fill,
  edge: studio.design.edge,
}

pub fn paint(canvas: HTMLCanvasElement, scene: Scene) {
  pen = canvas.get_context("2d") else return
  pen.reset()
  pen.scale(F64(canvas.width) / F64(frame_width), F64(canvas.height) / F64(frame_height))
  if scene.image is some(image) {
    pen.image_smoothing_quality = :high
    pen.draw_image(image, 0, 0, frame_width, frame_height)
  }

  if scene.layout is some(layout) { paint_letters(pen, layout, scene) }
}

fn paint_letters(pen: CanvasRenderingContext2D, layout: Layout, scene: Scene) {
  pen.font = scene.font
  pen.text_align = :center
  pen.fill_style = scene.fill
  pen.stroke_style = scene.edge

  // Half of a stroke is under the letter. A mitered corner would poke out of the letter's box.
  pen.line_width = 2.0 * layout.brief.outline * em
  pen.line_join = :round
  for letter in layout.letters {
    pen.save()
    pen.translate(letter.position.x, letter.position.y)
    pen.rotate(letter.angle.to_radians())
    pen.scale(F64(layout.size) / em, F64(layout.size) / em)
    if layout.brief.outline > 0.0 { pen.stroke_text(letter.text, 0, 0) }
    pen.fill_text(letter.text, 0, 0)
    pen.restore()
  }
}
