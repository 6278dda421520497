// Paints the clear sky and its stars.
import browser
import math { tau }
import random
import shading { Rgb, saturate, smoothstep }
import ../daylight { Sun }
import ./camera { horizon_of }
import ./palette { Palette, css_color }

const brush_marks = 700
const star_count = 420

pub fn paint_sky(pen: CanvasRenderingContext2D, sun: Sun, colors: Palette) {
  (width, horizon) = (F64(pen.canvas.width), horizon_of(pen.canvas.height))
  wash = pen.create_linear_gradient(0, 0, 0, horizon)
  for step in 0..=8 {
    down = F32(step) / 8.0
    wash.add_color_stop(F64(down), css_color(blue_at(down, colors)))
  }

  pen.fill_style = wash
  pen.fill_rect(0, 0, width, pen.canvas.height)
  paint_brush_marks(pen, colors)
  paint_glow(pen, sun, colors)
  paint_stars(pen, brightness: F64(smoothstep(-4, -14, sun.elevation)))
}

// `down` goes from 0 at the top of the picture to 1 at the horizon.
fn blue_at(down: F32, colors: Palette) -> Rgb {
  colors.zenith.mix(colors.horizon, saturate(down).pow(1.9))
}

// Each mark carries a little paint from higher or lower in the sky.
fn paint_brush_marks(pen: CanvasRenderingContext2D, colors: Palette) {
  horizon = horizon_of(pen.canvas.height)
  var dice = random.new(4)
  for _ in 0..brush_marks {
    (x, down, size) = (dice.float() * F64(pen.canvas.width), dice.float(), 0.5 + dice.float())
    pen.fill_style = css_color(blue_at(F32(down + (dice.float() - 0.5) * 0.3), colors), alpha: 0.14)
    pen.begin_path()
    pen.ellipse(
      x,
      down * horizon,
      horizon * size / 9.0,
      horizon * size / 110.0,
      (down - 1.0) * 0.3 * size,
      0,
      tau,
    )
    pen.fill()
  }
}

// The sky brightens toward the sun, even when that's just outside the picture.
fn paint_glow(pen: CanvasRenderingContext2D, sun: Sun, colors: Palette) {
  (width, horizon) = (F64(pen.canvas.width), horizon_of(pen.canvas.height))
  x = width * (0.5 + F64(sun.direction.x * 1.1).clamp(-0.6, 0.6))
  y = horizon * (1.0 - F64(sun.elevation) / 13.0)
  glow = pen.create_radial_gradient(x, y, 0, x, y, horizon * 1.25)
  for step in 0..=8 {
    outward = F64(step) / 8.0
    glow.add_color_stop(outward, css_color(colors.glow, alpha: (1.0 - outward).pow(2.6)))
  }

  pen.fill_style = glow
  pen.fill_rect(0, 0, width, pen.canvas.height)
}

fn paint_stars(pen: CanvasRenderingContext2D, brightness: F64) {
  if brightness == 0.0 { return }
  horizon = horizon_of(pen.canvas.height)
  var dice = random.new(7)
  for _ in 0..star_count {
    (across, down, size) = (dice.float(), dice.float(), dice.float().pow(4.0))
    pen.fill_style = "rgb(235 240 255 / {(brightness * (1.0 - down) * (0.5 + size)).to_fixed(3)})"
    pen.begin_path()
    pen.arc(
      across * F64(pen.canvas.width),
      down * horizon,
      horizon * (0.8 + 1.3 * size) / 1000.0,
      0,
      tau,
    )
    pen.fill()
  }
}
