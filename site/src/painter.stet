// Has the renderer paint the clouds, in a worker. What it paints isn't on the page.
import browser
import worker { Kept }
import ./canvases
import ./daylight { Sun }
import ./order { Job, Order }
import ./paint/camera { Camera }
import ./sitting { Sitting }
import ./vapor/studio { Studio, open_studio }

pub const pixels_in_a_draft = 70_000.0

// The finished picture is made in strips, so that it can be given up between any two.
const pixels_in_a_strip = 40_000

// A painter is always given the same studio. `drafted` is the order that it's posed and lit for.
pub type Painter { drafted: Order? }

pub fn Painter.new() -> Painter { Painter { drafted: none } }

// It's none if the renderer couldn't be loaded. It has to stay in a local. In a record's field,
// `stet run --watch` would copy it before each edit, and a copy can't reach the worker.
pub fn keep_studio() -> Kept<Studio>? { await worker.keep(() => open_studio()) }

// Takes on a job, and gives a rough, small picture of it.
pub fn Painter.draft(edit self, job: Job, edit studio: Kept<Studio>) -> OffscreenCanvas {
  order = job.order
  if @drafted?.has_pose_of(order) != true { await pose(job.sitting, edit studio) }
  sun = Sun.at(order.time)
  await studio.run((edit it) => it.light(sun))
  @drafted = order
  camera = order.camera.shrunk_to(pixels_in_a_draft)
  pen = canvases.offscreen_pen(camera.width, camera.height)
  await paint_rows(pen, camera, 0, camera.height, edit studio)
  pen.canvas
}

// The sharp picture of the last draft, or none if that stops being needed on the way.
pub fn Painter.finish(
  self,
  is_needed: fn(Order) -> Bool,
  edit studio: Kept<Studio>,
) -> OffscreenCanvas? {
  order = @drafted else panic("a picture is drafted before it's finished")
  camera = order.camera
  pen = canvases.offscreen_pen(camera.width, camera.height)

  // The renderer gives rays of their own to every other row of a strip, from its first, and blends
  // the rest. With an even number in each strip, those are the even rows of the whole picture.
  rows = 2 * pixels_in_a_strip.ceil_div(2 * camera.width)
  for first_row in 0..camera.height by rows {
    if not is_needed(order) { return none }
    await paint_rows(pen, camera, first_row, min(rows, camera.height - first_row), edit studio)
  }

  pen.canvas
}

fn pose(sitting: Sitting, edit studio: Kept<Studio>) {
  await studio.run((edit it) => {
    claim before Studio.pose(_, subject) { subject == sitting.subject }

    it.pose(sitting.subject)
  })
}

fn paint_rows(
  pen: OffscreenCanvasRenderingContext2D,
  camera: Camera,
  first_row: Int,
  rows: Int,
  edit studio: Kept<Studio>,
) {
  bytes = await studio.run((edit it) => it.paint(camera, first_row, rows))
  pen.put_image_data(ImageData(Uint8ClampedArray(bytes), camera.width), 0, first_row)
}
