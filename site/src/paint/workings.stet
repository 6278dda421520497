// Draws the workings over the painting: the bubbles, their trails, and a scale of heights.
import browser
import math { tau }
import ../air { Air }
import ../bubble { Reading }
import ../cloud { Cloud, Plume }
import ../report { kilometers }
import ../thermals { tower_bubbles }
import ./camera { Camera }

const ink = "rgb(255 255 255 / 0.9)"
const outline = "rgb(16 24 48 / 0.55)"
const warmer_ink = "rgb(232 84 52)"
const cooler_ink = "rgb(20 110 240)"

// Lines and letters keep their size relative to the picture.
fn unit_of(camera: Camera) -> F64 { F64(camera.height) / 700.0 }

// A ring for each bubble of the main tower that's still climbing at this age.
pub fn draw_bubbles(pen: CanvasRenderingContext2D, camera: Camera, cloud: Cloud, age: Int) {
  pen.line_width = 1.2 * unit_of(camera)
  pen.stroke_style = "rgb(255 214 160 / 0.5)"
  for plume in cloud.plumes[..tower_bubbles] {
    flight = plume.flight
    if age > flight.peak().time { continue }
    reading = flight.trail.last_where(it => it.time <= age) else continue
    (x, y) = camera.project(reading.x, reading.height, flight.bubble.z)
    pen.begin_path()
    pen.arc(x, y, F64(min(flight.bubble.radius / 4, reading.height)) * camera.scale, 0, tau)
    pen.stroke()
  }
}

// The way that every third of those bubbles has come, colored by how it compared with the air.
pub fn draw_trails(
  pen: CanvasRenderingContext2D,
  camera: Camera,
  cloud: Cloud,
  air: Air,
  age: Int,
) {
  pen.line_width = 2.0 * unit_of(camera)
  for number in 0..tower_bubbles by 3 {
    plume = cloud.plumes[number]
    trail = plume.flight.trail.filter(reading => reading.time <= age)
    for i in 1..trail.size {
      is_cooler = trail[i].temperature < air.temperature_at(trail[i].height)
      pen.stroke_style = if is_cooler { cooler_ink } else { warmer_ink }
      draw_line(pen, spot_of(trail[i - 1], plume, camera), spot_of(trail[i], plume, camera))
    }

    draw_spread(pen, camera, plume, age)
  }
}

fn spot_of(reading: Reading, plume: Plume, camera: Camera) -> (F64, F64) {
  camera.project(reading.x, reading.height, plume.flight.bubble.z)
}

fn draw_spread(pen: CanvasRenderingContext2D, camera: Camera, plume: Plume, age: Int) {
  pen.fill_style = cooler_ink
  for slab in plume.billows.filter(it => it.shape == :slab and it.time <= age) {
    (x, y) = camera.project(slab.x, slab.height, slab.z)
    pen.begin_path()
    pen.arc(x, y, 2.2 * unit_of(camera), 0, tau)
    pen.fill()
  }
}

// The heights are true at the middle of the main tower. Farther clouds look lower than they are.
pub fn draw_heights(pen: CanvasRenderingContext2D, camera: Camera, cloud: Cloud) {
  (unit, right) = (unit_of(camera), F64(camera.width))
  spacing = if cloud.stature > 6000 { 2000 } else { 1000 }
  for height in spacing..=cloud.stature + 1500 by spacing {
    y = camera.project(0, height, 0).1
    pen.fill_style = ink
    pen.fill_rect(right - 10.0 * unit, y - unit / 2.0, 10.0 * unit, unit)
    pen.text_align = :right
    draw_label(pen, "{height / 1000} km", (right - 15.0 * unit, y + 4.0 * unit), unit)
  }

  base = camera.project(0, cloud.base, 0).1
  pen.text_align = :left
  draw_label(
    pen,
    "Condenses at {kilometers(cloud.base)}. Farther clouds only look lower.",
    (12.0 * unit, base - 8.0 * unit),
    unit,
  )
  draw_line(pen, (0.0, base), (right - 64.0 * unit, base))
  pen.fill_rect(0, base - unit / 2.0, right - 64.0 * unit, unit)
}

fn draw_label(pen: CanvasRenderingContext2D, words: Str, at: (F64, F64), unit: F64) {
  pen.font = "{14.0 * unit}px system-ui, sans-serif"
  pen.line_width = 3.0 * unit
  pen.line_join = :round
  pen.stroke_style = outline
  pen.fill_style = ink
  pen.stroke_text(words, at.0, at.1)
  pen.fill_text(words, at.0, at.1)
}

fn draw_line(pen: CanvasRenderingContext2D, from: (F64, F64), to: (F64, F64)) {
  pen.begin_path()
  pen.move_to(from.0, from.1)
  pen.line_to(to.0, to.1)
  pen.stroke()
}
