// Keeps the cloud's canvas up to date. A worker makes a rough draft at once, and then the finished
// picture if nothing has changed meanwhile.
import browser
import worker { Kept }
import ./canvases
import ./daylight { Sun, TimeOfDay }
import ./paint/camera { Camera }
import ./scene { Weather }
import ./state
import ./vapor/studio { Studio, Subject, open_studio }

const pixels_in_a_draft = 70_000.0

// The finished picture is made in strips, so that it can be given up between any two.
const pixels_in_a_strip = 40_000

const frames_in_a_dissolve = 6

// All that a picture of the cloud depends on.
data Order { weather: Weather, time: TimeOfDay, size: (Int, Int) }

live wanted =
  canvases.size.map(size => Order { weather: state.scene.weather, time: state.scene.time, size })

var finished: Order? = none
var has_no_worker = false

pub live is_finished = @finished is not none and @finished == @wanted

pub view CloudLayer() {
  <canvas id="cloud"></canvas>
  if @has_no_worker {
    <p class="alert danger" role="alert">"The cloud couldn't be loaded. Try reloading the page."</p>
  }
}

task keep_painting {
  var studio = await worker.keep(() => open_studio()) else {
    @has_no_worker = true
    return
  }

  var previous: Order? = none
  loop {
    await until @wanted != @finished
    order = @wanted else continue
    @finished = none
    await fill(order, edit studio, is_posed: previous?.weather == order.weather)
    previous = order
  }
}

fn fill(order: Order, edit studio: Kept<Studio>, is_posed: Bool) {
  cloud = state.scene.cloud
  camera = Camera.framing(cloud, order.size.0, order.size.1)
  if not is_posed {
    subject = Subject {
      billows: cloud.billows(),
      base: cloud.base,
      stature: cloud.stature,
      age: 9999,
    }

    await studio.run((edit it) => it.pose(subject))
  }

  sun = Sun.at(order.time)
  await studio.run((edit it) => it.light(sun))
  rough = camera.shrunk_to(pixels_in_a_draft)
  draft = blank_sheet(rough)
  await paint_rows(draft, edit studio, rough, 0, rough.height)
  dissolve_to(draft.canvas)
  await finish(order, edit studio, camera)
}

fn finish(order: Order, edit studio: Kept<Studio>, camera: Camera) {
  sheet = blank_sheet(camera)
  rows = 2 * pixels_in_a_strip.ceil_div(2 * camera.width)
  for first_row in 0..camera.height by rows {
    if @wanted != order { return }
    await paint_rows(sheet, edit studio, camera, first_row, min(rows, camera.height - first_row))
  }

  dissolve_to(sheet.canvas)
  await until not dissolve_to.running or @wanted != order
  @finished = order
}

fn blank_sheet(camera: Camera) -> OffscreenCanvasRenderingContext2D {
  OffscreenCanvas(camera.width, camera.height).get_context("2d")
    else panic("a new canvas has a 2D context")
}

fn paint_rows(
  sheet: OffscreenCanvasRenderingContext2D,
  edit studio: Kept<Studio>,
  camera: Camera,
  first_row: Int,
  rows: Int,
) {
  bytes = await studio.run((edit it) => it.paint(camera, first_row, rows))
  sheet.put_image_data(ImageData(Uint8ClampedArray(bytes), camera.width), 0, first_row)
}

// Each frame swaps a larger share of the old picture for the new, and the last swaps all of it.
action dissolve_to(picture: OffscreenCanvas) {
  restart if running

  for frames_left in reverse 1..=frames_in_a_dissolve {
    pen = canvases.pen_for(document.element("canvas#cloud")) else return
    pen.global_alpha = 1.0 / F64(frames_left)
    pen.global_composite_operation = :destination_out
    pen.fill_rect(0, 0, pen.canvas.width, pen.canvas.height)
    pen.global_composite_operation = :lighter
    pen.draw_image(picture, 0, 0, pen.canvas.width, pen.canvas.height)
    _ = await Window.next_frame()
  }
}
