// The painting's stack of canvases, and the size and framing that they share.
import browser
import ./paint/camera { Camera }
import ./state

// A larger painting is stretched from this many pixels, so that it doesn't take too long.
const most_pixels = 1_800_000.0

// From back to front.
pub table Canvas | is_saved: Bool {
  backdrop       | true
  cloud          | true
  rain           | true
  lightning      | false
  foreground     | true
  workings       | true
}

data Measurement { frame: HTMLElement, size: (Int, Int) }

// After an edit, `stet run --watch` reloads the page and keeps each var that's plain data. Holding
// the frame makes this one start over, so that nothing paints before the new canvases are there.
var measured: Measurement? = none

// In the canvases' own pixels. It's none until the page has been laid out.
pub live size = @measured?.size

pub live framing = @size.map(((width, height)) => Camera.framing(state.scene.cloud, width, height))

pub fn follow_size_of(frame: HTMLElement) { ResizeObserver(_ => measure(frame)).observe(frame) }

fn measure(frame: HTMLElement) {
  (width, height) = (F64(max(frame.client_width, 1)), F64(max(frame.client_height, 1)))
  ratio = min(window.device_pixel_ratio, (most_pixels / (width * height)).sqrt())
  pixels = ((width * ratio).to_int_clamped(1), (height * ratio).to_int_clamped(1))
  @measured = Measurement { frame, size: pixels }
}

pub fn Canvas.element(self) -> HTMLCanvasElement {
  document.element("#{@name}").as<HTMLCanvasElement>() else panic("Picture draws every canvas")
}

// Gives a canvas the painting's size, and keeps what's on it unless that's a change.
pub fn Canvas.pen(self) -> CanvasRenderingContext2D? {
  (width, height) = try canvases.size
  canvas = @element()
  if (canvas.width, canvas.height) != (width, height) {
    canvas.width = width
    canvas.height = height
  }

  canvas.get_context("2d")
}

pub fn Canvas.wiped(self) -> CanvasRenderingContext2D? {
  pen = try @pen()
  pen.reset()
  pen
}

pub fn Canvas.snapshot(self) -> OffscreenCanvas {
  canvas = @element()
  pen = offscreen_pen(canvas.width, canvas.height)
  pen.draw_image(canvas, 0, 0)
  pen.canvas
}

pub fn offscreen_pen(width: Int, height: Int) -> OffscreenCanvasRenderingContext2D {
  OffscreenCanvas(width, height).get_context("2d") else panic("a new canvas has a 2D context")
}
