// Saves the painting as a file.
import browser
import widgets/toasts
import ./canvases { Canvas }
import ./cloud_canvas
import ./commissions
import ./growth
import ./order { Job, Order }
import ./state

// The other canvases follow from the clouds' order, but for the trails.
data Shot { order: Order, shows_trails: Bool }

var last_shot: Shot? = none

pub live is_saving = save.running

// A finished picture can be saved between the two halves of a double click.
pub fn save_picture(is_second_click: Bool) {
  order = Order.of(state.scene, 1.0, canvases.framing else return)
  shot = Shot { order, shows_trails: state.shows_trails }
  if is_second_click and @last_shot == shot { return }
  @last_shot = shot
  growth.skip_to_end()
  save(shot)
}

action save(shot: Shot) {
  skip if running for shot

  // This lets the rain and the workings catch up with the growth, but lets no change in.
  await next_draw()
  title = state.heading.title()

  // The cloud's canvas may have only a draft so far, so its place is left empty.
  copies = Canvas.all
    .filter(canvas => canvas.is_saved)
    .map(canvas => if canvas == :cloud { none } else { some(canvas.snapshot()) })

  // From here on, the page may be showing another sky.
  cloud = await finished_cloud() else {
    toasts.show("There's no picture to save, since the cloud couldn't be loaded.", kind: :warning)
    return
  }

  pen = canvases.offscreen_pen(shot.order.camera.width, shot.order.camera.height)
  for copied in copies { pen.draw_image(copied else cloud, 0, 0) }
  picture = await pen.canvas.convert_to_blob(type: "image/png")
  Files.download(File([picture], "{title}.png", type: "image/png"))
}

// The full-grown cloud of the sky that's on the page at this call, however that changes during the
// wait. It's none if the renderer couldn't be loaded.
fn finished_cloud() -> OffscreenCanvas? {
  if cloud_canvas.is_finished { return Canvas.cloud.snapshot() }
  job = Job(state.scene, 1.0, try canvases.framing)
  picture = commissions.add(job)
  await until cloud_canvas.has_no_worker or not commissions.is_waiting(job.order)
  if cloud_canvas.has_no_worker { none } else { picture }
}
