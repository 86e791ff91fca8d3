// A canvas that isn't on the page. The pen's `canvas` has what's been painted.
import browser

pub type Pen = OffscreenCanvasRenderingContext2D

pub fn new_pen(width: Int, height: Int, will_read_frequently: Bool? = none) -> Pen {
  OffscreenCanvas(width, height).get_context("2d", will_read_frequently: will_read_frequently)
    else panic("a new canvas has a 2D context")
}
