// The files that can be downloaded. There are none unless the layout has been accepted.
import browser
import widgets/toasts
import ../rules/area { frame_height, frame_width }
import ../rules/artwork { Artwork }
import ../rules/design { Design }
import ../rules/font { OwnFont }
import ../rules/report
import ./backdrop
import ./fitting
import ./offscreen { new_pen }
import ./own_font
import ./painter { Scene }
import ./studio

// The claims below say that a file is made from the design that's on the screen now, even in the
// middle of a drag, and in the font that it asks for.
spec fn belongs_to(artwork: Artwork?, design: Design, own: OwnFont) -> Bool {
  if artwork is some(it) { it.is_of(design, own) } else { true }
}

pub fn save_json() {
  claim before save_json_of(artwork) { belongs_to(artwork, studio.design, own_font.status) }

  save_json_of(fitting.artwork)
}

fn save_json_of(current: Artwork?) {
  claim before report.as_json(composition, lines, font) {
    current is some(artwork)
      and artwork.has_composition(composition)
      and identical(lines, artwork.design.lines)
      and font == artwork.font_name
  }

  claim before save_text(text, _, _) { report.as_json returned text }

  artwork = current else return
  :fitted(composition) = artwork.outcome else return
  save_text(
    report.as_json(composition, artwork.design.lines, artwork.font_name),
    "headline.json",
    "application/json",
  )
}

pub fn save_csv() {
  claim before save_csv_of(artwork) { belongs_to(artwork, studio.design, own_font.status) }

  save_csv_of(fitting.artwork)
}

fn save_csv_of(current: Artwork?) {
  claim before report.as_csv(composition) {
    current is some(artwork) and artwork.has_composition(composition)
  }

  claim before save_text(text, _, _) { report.as_csv returned text }

  some(:fitted(composition)) = current?.outcome else return
  save_text(report.as_csv(composition), "headline.csv", "text/csv")
}

fn save_text(text: Str, name: Str, media_type: Str) {
  Files.download(File([text], name, type: media_type))
}

pub fn save_thumbnail() {
  claim before save_png(scene, _) { belongs_to(scene.artwork, studio.design, own_font.status) }

  save_png(Scene { ..painter.scene, image: backdrop.for_thumbnail }, "thumbnail.png")
}

pub fn save_letters() {
  claim before save_png(scene, _) { belongs_to(scene.artwork, studio.design, own_font.status) }

  save_png(Scene { ..painter.scene, image: none }, "headline.png")
}

action save_png(scene: Scene, name: Text) {
  queue if running

  if scene.artwork?.outcome is not some(:fitted(_)) { return }
  canvas = document.create_element("canvas")
  canvas.width = frame_width
  canvas.height = frame_height
  painter.paint(canvas, scene)
  png = await png_of(canvas) catch _ {
    return toasts.show("This browser couldn’t make the picture.", kind: :error)
  }

  Files.download(File([png], name, type: "image/png"))
}

// Only an offscreen canvas has a way of doing this that can be waited for.
fn png_of(canvas: HTMLCanvasElement) -> Blob {
  pen = new_pen(canvas.width, canvas.height)
  pen.draw_image(canvas, 0, 0)
  await pen.canvas.convert_to_blob(type: "image/png")
}
