// The files that can be downloaded. There are none unless the layout has been accepted.
import browser
import widgets/toasts
import ../rules/area { frame_height, frame_width }
import ../rules/report
import ./fitting
import ./fonts
import ./painter { Scene }

pub fn save_json() {
  layout = fitting.layout else return
  text = report.as_json(layout, fonts.measured.font.name)
  Files.download(File([text], "headline.json", type: "application/json"))
}

pub fn save_csv() {
  layout = fitting.layout else return
  Files.download(File([report.as_csv(layout)], "headline.csv", type: "text/csv"))
}

pub fn save_thumbnail() { save_png(painter.scene, "thumbnail.png") }

pub fn save_letters() {
  save_png(Scene { ..painter.scene, image: none }, "headline.png")
}

action save_png(scene: Scene, name: Text) {
  queue if running

  if scene.layout is none { return }
  canvas = document.create_element("canvas")
  canvas.width = frame_width
  canvas.height = frame_height
  painter.paint(canvas, scene)
  png = await png_of(canvas) catch _ {
    return toasts.show("This browser couldn’t make the picture.", kind: :error)
  }

  Files.download(File([png], name, type: "image/png"))
}

// Only an offscreen canvas has a way of doing this that can be waited for.
fn png_of(canvas: HTMLCanvasElement) -> Blob {
  offscreen = OffscreenCanvas(canvas.width, canvas.height)
  pen = offscreen.get_context("2d") else panic("a new canvas has a 2D context")
  pen.draw_image(canvas, 0, 0)
  await offscreen.convert_to_blob(type: "image/png")
}
