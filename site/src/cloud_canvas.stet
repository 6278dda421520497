// Keeps the cloud's canvas up to date. A worker makes a rough draft at once, and then the finished
// picture if nothing has changed meanwhile, or if it's to be saved.
import browser
import ./canvases { Canvas }
import ./commissions
import ./growth
import ./order { Job, Order }
import ./painter { Painter }
import ./state
import ./vapor/studio { Studio }

const frames_in_a_dissolve = 6

// With no billows nothing grows, so the layers needn't wait as a draft.
live painted_stage = if state.report.kind == :clear { 1.0 } else { growth.stage }

live wanted = canvases.framing.map(camera => Order.of(state.scene, @painted_stage, camera))

var finished: Order? = none
pub var has_no_worker = false

pub live is_finished = @finished is not none and @finished == @wanted and growth.stage == 1.0
pub live is_busy = not @is_finished and not @has_no_worker

pub view CloudCanvas() {
  <canvas id={Canvas.cloud.name}></canvas>
  if @has_no_worker {
    <p class="alert danger" role="alert">"The cloud couldn't be loaded. Try reloading the page."</p>
  }
}

task keep_painting {
  claim never uses Studio.pose except [painter.pose]

  // When `stet run --watch` reloads the page, this var is kept, but the canvas is blank.
  @finished = none

  var studio = await painter.keep_studio() else {
    @has_no_worker = true
    return
  }

  var hired = Painter()
  loop {
    await until @wanted != @finished or commissions.is_any_waiting
    job = next_job() else continue
    @finished = none
    dissolve_to(await hired.draft(job, edit studio))

    // A cloud that's still growing gets no further than a draft.
    if job.order.stage == 1.0 {
      picture = await hired.finish(is_needed, edit studio) else continue
      dissolve_to(picture)
      await until not dissolve_to.running or @wanted != job.order
      commissions.deliver(job.order, picture)
    }

    @finished = job.order
  }
}

// Commissions go ahead of the sky that's on the page.
fn next_job() -> Job? {
  commissions.oldest() else Job(state.scene, @painted_stage, try canvases.framing)
}

fn is_needed(order: Order) -> Bool { @wanted == order or commissions.is_waiting(order) }

// Each frame swaps a larger share of the old picture for the new, and the last swaps all of it.
action dissolve_to(picture: OffscreenCanvas) {
  restart if running

  for frames_left in reverse 1..=frames_in_a_dissolve {
    pen = Canvas.cloud.pen() else return
    pen.global_alpha = 1.0 / F64(frames_left)
    pen.global_composite_operation = :destination_out
    pen.fill_rect(0, 0, pen.canvas.width, pen.canvas.height)
    pen.global_composite_operation = :lighter
    pen.draw_image(picture, 0, 0, pen.canvas.width, pen.canvas.height)
    _ = await Window.next_frame()
  }
}
