// Paints a storm's rain and lightning, and the steady rain of nimbostratus.
import browser
import random { Rng }
import ../air { Air }
import ../cloud { Billow, Cloud }
import ../numbers { whole, within }
import ../thermals { tower_bubbles }
import ./camera { Camera }
import ./palette { Palette, css_color }

// A narrow storm gets fewer strokes, or they would pile up into a solid bar.
const most_rain_strokes = 170
const rain_strokes_for_a_billow = 40

// Rain that has further than this to fall dries up on the way.
const longest_fall = 2500

const curtains_of_rain = 90
const drops_in_a_square_picture = 2200.0

pub fn paint_rain(
  pen: CanvasRenderingContext2D,
  camera: Camera,
  cloud: Cloud,
  air: Air,
  colors: Palette,
) {
  top = camera.project(0, cloud.base + 300, 0).1
  bottom = camera.horizon() + F64(camera.height) * 0.006
  gray = colors.hollow.mix(colors.shade, 0.3)
  wash = pen.create_linear_gradient(0, top, 0, bottom)
  wash.add_color_stop(0, css_color(gray, alpha: 0.0))
  wash.add_color_stop(0.25, css_color(gray, alpha: 0.11))
  wash.add_color_stop(
    0.85,
    css_color(gray, alpha: if cloud.base > longest_fall { 0.0 } else { 0.07 }),
  )
  wash.add_color_stop(1, css_color(gray, alpha: 0.0))
  pen.stroke_style = wash

  slant = (bottom - top) * F64(air.wind_at(0) + air.wind_at(1000)) / 120.0
  var dice = random.new(2)
  for _ in 0..min(feet_of(cloud).size * rain_strokes_for_a_billow, most_rain_strokes) {
    x = under_storm(camera, cloud, edit dice)
    pen.line_width = camera.scale * within(edit dice, 100.0, 750.0)
    pen.begin_path()
    pen.move_to(x, top)
    pen.quadratic_curve_to(x, (top + bottom) / 2.0, x + slant, bottom)
    pen.stroke()
  }
}

// Curtains of rain all along the horizon, and the streaks of nearer drops over the whole picture.
pub fn paint_steady_rain(pen: CanvasRenderingContext2D, camera: Camera, air: Air, colors: Palette) {
  (width, height) = (F64(camera.width), F64(camera.height))
  lean = F64(air.wind_at(0) + air.wind_at(1000)) / 240.0
  wash = pen.create_linear_gradient(0, height * 0.3, 0, height * 0.92)
  wash.add_color_stop(0, css_color(colors.shade, alpha: 0.0))
  wash.add_color_stop(0.75, css_color(colors.grazed, alpha: 0.2))
  wash.add_color_stop(1, css_color(colors.grazed, alpha: 0.0))
  pen.stroke_style = wash

  var dice = random.new(6)
  for _ in 0..curtains_of_rain {
    pen.line_width = width * within(edit dice, 0.01, 0.11)
    paint_streak(pen, (within(edit dice, -0.2, 1.2) * width, camera.horizon()), height, lean)
  }

  for _ in 0..whole(drops_in_a_square_picture * width / height) {
    nearness = dice.float().pow(3.0)
    pen.stroke_style = css_color(colors.lit * 1.7, alpha: 0.13 + 0.2 * nearness)
    pen.line_width = height * (0.001 + 0.001 * nearness)
    middle = (dice.float() * width, dice.float() * height)
    paint_streak(pen, middle, height * (0.01 + 0.028 * nearness), lean)
  }
}

fn paint_streak(pen: CanvasRenderingContext2D, middle: (F64, F64), reach: F64, lean: F64) {
  pen.begin_path()
  pen.move_to(middle.0 - reach * lean, middle.1 - reach)
  pen.line_to(middle.0 + reach * lean, middle.1 + reach)
  pen.stroke()
}

// A flash that glows inside the painted cloud, and a bolt beneath it.
pub fn paint_lightning(
  pen: CanvasRenderingContext2D,
  camera: Camera,
  cloud: Cloud,
  painted: HTMLCanvasElement,
  seed: Int,
) {
  var dice = random.new(seed)
  x = under_storm(camera, cloud, edit dice)
  y = camera.project(0, cloud.base + whole(F64(cloud.stature) * 0.35 * dice.float()), 0).1
  glow = pen.create_radial_gradient(x, y, 0, x, y, F64(cloud.stature) * camera.scale * 0.4)
  for step in 0..=6 {
    outward = F64(step) / 6.0
    glow.add_color_stop(outward, "rgb(0 0 0 / {(1.0 - outward * outward).pow(3.0).to_fixed(3)})")
  }

  // The cloud is added to itself, so that its billows still show in the glare.
  pen.global_composite_operation = :lighter
  for _ in 0..3 { pen.draw_image(painted, 0, 0) }
  pen.global_composite_operation = :destination_in
  pen.fill_style = glow
  pen.fill_rect(0, 0, camera.width, camera.height)
  pen.global_composite_operation = :source_over
  paint_bolt(pen, camera, (x, camera.project(0, cloud.base, 0).1), edit dice)
}

fn paint_bolt(pen: CanvasRenderingContext2D, camera: Camera, from: (F64, F64), edit dice: Rng) {
  stride = (camera.horizon() - from.1) / 12.0
  pen.stroke_style = "white"
  pen.line_width = F64(camera.height) / 600.0
  pen.shadow_color = "rgb(200 180 255)"
  pen.shadow_blur = F64(camera.height) / 100.0
  pen.begin_path()
  var x = from.0
  for step in 0..=12 {
    pen.line_to(x, from.1 + F64(step) * stride)
    x += within(edit dice, -stride, stride)
  }

  pen.stroke()
}

// A column of the picture that's beneath the main tower, and most likely near its middle.
fn under_storm(camera: Camera, cloud: Cloud, edit dice: Rng) -> F64 {
  feet = feet_of(cloud)
  foot = feet[min(dice.below(feet.size), dice.below(feet.size))]
  camera.project(foot.x + whole(F64(foot.radius) * within(edit dice, -0.7, 0.7)), 0, foot.z).0
}

// The main tower's billows that rest on its base, from the middle outward. A storm always has one,
// from its strongest bubble.
fn feet_of(cloud: Cloud) -> List<Billow> {
  lowest = cloud.plumes[..tower_bubbles].filter_map(plume => plume.billows.first())
  lowest.filter(billow => billow.height - billow.rise <= cloud.base)
}
