// Keeps the cloud's canvas up to date. A worker makes a rough draft at once, and then the finished
// picture if nothing has changed meanwhile, or if it's to be saved.
import browser
import worker { Kept }
import ./canvases { Canvas }
import ./daylight { Sun, TimeOfDay }
import ./growth
import ./paint/camera { Camera }
import ./scene { Weather }
import ./sitting { Sitting }
import ./state
import ./vapor/studio { Studio, open_studio }

const pixels_in_a_draft = 70_000.0

// The finished picture is made in strips, so that it can be given up between any two.
const pixels_in_a_strip = 40_000

const frames_in_a_dissolve = 6

// All that a picture of the cloud depends on.
data Order { weather: Weather, stage: F64, time: TimeOfDay, camera: Camera }

// A picture that has to be finished, and copied to `sheet`, whatever the page goes on to show.
data Commission { order: Order, sitting: Sitting, sheet: OffscreenCanvasRenderingContext2D }

// With no billows nothing grows, so the layers needn't wait as a draft.
live painted_stage = if state.survey.kind == :clear { 1.0 } else { growth.stage }

live wanted = canvases.framing.map(camera => Order {
  weather: state.scene.weather,
  stage: @painted_stage,
  time: state.scene.time,
  camera,
})

var finished: Order? = none
var has_no_worker = false

// Oldest first. They're painted ahead of what the page wants.
var commissions: List<Commission> = []

pub live is_finished = @finished is not none and @finished == @wanted and growth.stage == 1.0
pub live is_busy = not @is_finished and not @has_no_worker

pub view CloudLayer() {
  <canvas id={Canvas.cloud.name}></canvas>
  if @has_no_worker {
    <p class="alert danger" role="alert">"The cloud couldn't be loaded. Try reloading the page."</p>
  }
}

// The full-grown cloud of the sky that's on the page at this call, however that changes during the
// wait. It's none if the renderer couldn't be loaded.
pub fn finished_cloud() -> OffscreenCanvas? {
  if @is_finished { return Canvas.cloud.snapshot() }
  order = Order { ..try @wanted, stage: 1.0 }
  sheet = canvases.blank_sheet(order.camera.width, order.camera.height)
  @commissions.push(Commission { order, sitting: Sitting(state.scene, 1.0), sheet })
  await until @has_no_worker or not is_commissioned(order)
  if @has_no_worker { none } else { sheet.canvas }
}

fn is_commissioned(order: Order) -> Bool { @commissions.any(it => it.order == order) }

task keep_painting {
  claim never uses Studio.pose except [pose]

  var studio = await worker.keep(() => open_studio()) else {
    @has_no_worker = true
    return
  }

  var previous: Order? = none
  loop {
    await until @wanted != @finished or not @commissions.is_empty()
    commission: read Commission? = @commissions.first()
    order = commission?.order else @wanted else continue
    @finished = none
    if previous?.weather != order.weather or previous?.stage != order.stage {
      await pose(commission?.sitting else Sitting(state.scene, growth.stage), edit studio)
    }

    await draft(order, edit studio)
    if order.stage == 1.0 { await finish(order, edit studio) } else { @finished = order }
    previous = order
  }
}

fn pose(sitting: Sitting, edit studio: Kept<Studio>) {
  await studio.run((edit it) => {
    claim before Studio.pose(_, subject) { subject == sitting.subject }

    it.pose(sitting.subject)
  })
}

fn draft(order: Order, edit studio: Kept<Studio>) {
  sun = Sun.at(order.time)
  await studio.run((edit it) => it.light(sun))
  camera = order.camera.shrunk_to(pixels_in_a_draft)
  sheet = canvases.blank_sheet(camera.width, camera.height)
  await paint_rows(sheet, edit studio, camera, 0, camera.height)
  dissolve_to(sheet.canvas)
}

fn finish(order: Order, edit studio: Kept<Studio>) {
  camera = order.camera
  sheet = canvases.blank_sheet(camera.width, camera.height)
  rows = 2 * pixels_in_a_strip.ceil_div(2 * camera.width)
  for first_row in 0..camera.height by rows {
    if @wanted != order and not is_commissioned(order) { return }
    await paint_rows(sheet, edit studio, camera, first_row, min(rows, camera.height - first_row))
  }

  dissolve_to(sheet.canvas)
  await until not dissolve_to.running or @wanted != order
  @finished = order
  for commission in @commissions {
    if commission.order == order { commission.sheet.draw_image(sheet.canvas, 0, 0) }
  }

  @commissions.retain(it => it.order != order)
}

fn paint_rows(
  sheet: OffscreenCanvasRenderingContext2D,
  edit studio: Kept<Studio>,
  camera: Camera,
  first_row: Int,
  rows: Int,
) {
  bytes = await studio.run((edit it) => it.paint(camera, first_row, rows))
  sheet.put_image_data(ImageData(Uint8ClampedArray(bytes), camera.width), 0, first_row)
}

// Each frame swaps a larger share of the old picture for the new, and the last swaps all of it.
action dissolve_to(picture: OffscreenCanvas) {
  restart if running

  for frames_left in reverse 1..=frames_in_a_dissolve {
    pen = Canvas.cloud.pen() else return
    pen.global_alpha = 1.0 / F64(frames_left)
    pen.global_composite_operation = :destination_out
    pen.fill_rect(0, 0, pen.canvas.width, pen.canvas.height)
    pen.global_composite_operation = :lighter
    pen.draw_image(picture, 0, 0, pen.canvas.width, pen.canvas.height)
    _ = await Window.next_frame()
  }
}
