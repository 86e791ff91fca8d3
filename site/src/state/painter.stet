// Paints the thumbnail on a canvas of any size.
import browser
import ../rules/area { Area, frame_height, frame_width }
import ../rules/artwork { Artwork }
import ../rules/design { Line }
import ../rules/layout { Layout }
import ../rules/letter { Letter }
import ./backdrop
import ./fitting
import ./ruler { css_of, em }
import ./studio

// All that a picture depends on. Letters can only come from a layout that has been accepted.
pub data Scene { image: ImageBitmap?, artwork: Artwork?, badges: List<Area> = [] }

pub live scene = Scene { image: backdrop.for_screen, artwork: fitting.artwork }

// A video site adds its own badge, so only the previews have one.
pub live scene_with_badges = Scene {
  ..@scene,
  badges: studio.design.areas.filter(area => area.kind == :badge),
}

pub fn paint(canvas: HTMLCanvasElement, scene: Scene) {
  pen = canvas.get_context("2d") else return
  pen.reset()
  pen.scale(F64(canvas.width) / F64(frame_width), F64(canvas.height) / F64(frame_height))
  if scene.image is some(image) {
    pen.image_smoothing_quality = :high
    pen.draw_image(image, 0, 0, frame_width, frame_height)
  }

  if scene.artwork is some(artwork) and artwork.outcome is :fitted(composition) {
    pen.font = css_of(artwork.font)
    for i, layout in composition.layouts {
      paint_line(pen, artwork.design.lines[i], layout else continue)
    }
  }

  for badge in scene.badges { paint_badge(pen, badge) }
}

fn paint_line(pen: CanvasRenderingContext2D, line: Line, layout: Layout) {
  pen.save()
  pen.text_align = :center
  pen.fill_style = line.fill
  pen.stroke_style = line.edge

  // Half of a stroke is under the letter. A mitered corner would poke out of the letter's box.
  pen.line_width = 2.0 * layout.brief.outline * em
  pen.line_join = :round
  if layout.brief.shadow > 0.0 {
    cast_shadows(pen, line, layout.brief.shadow_offset(layout.size))
  }

  for letter in layout.letters {
    if letter.box is not none { paint_letter(pen, letter, layout) }
  }

  pen.restore()
}

// A canvas's own shadow is of one color even for an emoji, and doesn't turn with the pen. Nor is it
// scaled, so that's done here. A fill's shadow falls on its outline, which is the same color.
fn cast_shadows(pen: CanvasRenderingContext2D, line: Line, offset: F64) {
  pen.shadow_color = line.edge
  pen.shadow_offset_x = offset * F64(pen.canvas.width) / F64(frame_width)
  pen.shadow_offset_y = offset * F64(pen.canvas.height) / F64(frame_height)
}

fn paint_letter(pen: CanvasRenderingContext2D, letter: Letter, layout: Layout) {
  // A hairline is measured as having no ink, and yet its outline would show.
  proved require letter.box is not none

  pen.save()
  pen.translate(letter.position.x, letter.position.y)
  pen.rotate(letter.angle.to_radians())
  pen.scale(F64(layout.size) / em, F64(layout.size) / em)
  if layout.brief.outline > 0.0 { pen.stroke_text(letter.text, 0, 0) }
  pen.fill_text(letter.text, 0, 0)
  pen.restore()
}

fn paint_badge(pen: CanvasRenderingContext2D, badge: Area) {
  size = min(F64(badge.height()) * 0.62, F64(badge.width()) * 0.3)
  pen.fill_style = "#111"
  pen.begin_path()
  pen.round_rect(badge.left, badge.top, badge.width(), badge.height(), size / 4.0)
  pen.fill()
  pen.font = "bold {size}px sans-serif"
  pen.text_align = :center
  pen.fill_style = "#fff"
  pen.fill_text("12:34", badge.center().x, badge.center().y + size * 0.36)
}
