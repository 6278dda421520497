// The size and the framing of the painting, which all of its canvases share.
import browser
import ./paint/camera { Camera }
import ./state

// A larger painting is stretched from this many pixels, so that it doesn't take too long.
const most_pixels = 1_800_000.0

// In the canvases' own pixels. It's none until the page has been laid out.
pub var size: (Int, Int)? = none

pub live framing = @size.map(((width, height)) => Camera.framing(state.scene.cloud, width, height))

pub fn follow_size_of(frame: HTMLElement) { ResizeObserver(_ => measure(frame)).observe(frame) }

fn measure(frame: HTMLElement) {
  (width, height) = (F64(max(frame.client_width, 1)), F64(max(frame.client_height, 1)))
  ratio = min(window.device_pixel_ratio, (most_pixels / (width * height)).sqrt())
  @size = ((width * ratio).to_int_clamped(1), (height * ratio).to_int_clamped(1))
}

// Gives a canvas the painting's size, and keeps what's on it unless that's a change.
pub fn pen_for(canvas: HTMLCanvasElement) -> CanvasRenderingContext2D? {
  (width, height) = try @size
  if (canvas.width, canvas.height) != (width, height) {
    canvas.width = width
    canvas.height = height
  }

  canvas.get_context("2d")
}

pub fn wiped(canvas: HTMLCanvasElement) -> CanvasRenderingContext2D? {
  pen = try pen_for(canvas)
  pen.reset()
  pen
}

pub fn blank_sheet(width: Int, height: Int) -> OffscreenCanvasRenderingContext2D {
  OffscreenCanvas(width, height).get_context("2d") else panic("a new canvas has a 2D context")
}

pub fn copy_of(canvas: HTMLCanvasElement) -> OffscreenCanvas {
  sheet = blank_sheet(canvas.width, canvas.height)
  sheet.draw_image(canvas, 0, 0)
  sheet.canvas
}
