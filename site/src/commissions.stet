// The pictures of the clouds that have to be finished, whatever the page goes on to show.
import browser
import ./canvases
import ./order { Job, Order }

data Commission { job: Job, pen: OffscreenCanvasRenderingContext2D }

// Oldest first.
var waiting: List<Commission> = []

pub live is_any_waiting = not @waiting.is_empty()

// Gives a blank canvas, which has the picture on it once the job's order is no longer waiting.
pub fn add(job: Job) -> OffscreenCanvas {
  pen = canvases.offscreen_pen(job.order.camera.width, job.order.camera.height)
  @waiting.push(Commission { job, pen })
  pen.canvas
}

pub fn oldest() -> Job? { @waiting.first()?.job }

pub fn is_waiting(order: Order) -> Bool { @waiting.any(it => it.job.order == order) }

pub fn deliver(order: Order, picture: OffscreenCanvas) {
  for commission in @waiting {
    if commission.job.order == order { commission.pen.draw_image(picture, 0, 0) }
  }

  @waiting.retain(it => it.job.order != order)
}
