// The painting, as a stack of canvases. Each is repainted only when what it shows has changed.
import browser
import ./daylight { Sun }
import ./paint/sky { paint_sky }
import ./state

// A larger painting is stretched from this many pixels, so that it doesn't take too long.
const most_pixels = 1_600_000.0

// The size of each canvas, in its own pixels.
var size: (Int, Int)? = none

live sun = Sun.at(state.scene.time)

pub view Picture() {
  <div class="picture" role="img" aria-label="A painted sky" on.mount={watch_size(element)}>
    <canvas id="sky"></canvas>
  </div>
}

fn watch_size(frame: HTMLElement) { ResizeObserver(_ => measure(frame)).observe(frame) }

fn measure(frame: HTMLElement) {
  (width, height) = (F64(max(frame.client_width, 1)), F64(max(frame.client_height, 1)))
  ratio = min(window.device_pixel_ratio, (most_pixels / (width * height)).sqrt())
  @size = ((width * ratio).to_int_clamped(1), (height * ratio).to_int_clamped(1))
}

// Wipes a canvas, and gives it the painting's size.
fn fresh_pen(canvas: HTMLCanvasElement?) -> CanvasRenderingContext2D? {
  (found, (width, height)) = (try canvas, try @size)
  found.width = width
  found.height = height
  found.get_context("2d")
}

task repaint_sky {
  restart on @size, @sun

  await next_draw()
  paint_sky(fresh_pen(document.element("canvas#sky")) else return, @sun)
}
