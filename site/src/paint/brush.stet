// A brush for the land, which knows the light. Its unit is a hundredth of the picture's height.
import browser
import math { tau }
import shading { Rgb, mix, smoothstep }
import ../daylight { Sun }
import ./camera { horizon_of }
import ./palette { Palette, css_color, paint }

pub const bottom = 100.0
pub const horizon = horizon_of(100)

pub data Brush { pen: CanvasRenderingContext2D, sun: Sun, colors: Palette, width: F64 }

pub fn Brush.new(pen: CanvasRenderingContext2D, sun: Sun, colors: Palette) -> Brush {
  unit = F64(pen.canvas.height) / bottom
  pen.set_transform(unit, 0, 0, unit, 0, 0)
  Brush { pen, sun, colors, width: F64(pen.canvas.width) / unit }
}

// How a color looks in this light, through some haze.
pub fn Brush.lit(self, hex: u32, haze: F64 = 0.0) -> Rgb {
  (paint(hex) * @colors.land).mix(
    @colors.horizon.mix(@colors.hollow, 0.4),
    mix(@colors.mist, 1, F32(haze)),
  )
}

pub fn Brush.load(self, color: Rgb, alpha: F64 = 1.0) {
  @pen.fill_style = css_color(color, alpha: alpha)
}

// Where the light comes from, from -1 on the left to 1 on the right.
pub fn Brush.light_side(self) -> F64 { F64(@sun.toward_light().x) }

pub fn Brush.darkness(self) -> F32 { smoothstep(3, -4, @sun.elevation) }

pub fn Brush.dab(self, x: F64, y: F64, across: F64, down: F64, turn: F64 = 0.0) {
  @pen.begin_path()
  @pen.ellipse(x, y, across, down, turn, 0, tau)
  @pen.fill()
}

pub fn Brush.fill(self, corners: [(F64, F64)]) {
  @pen.begin_path()
  for (x, y) in corners { @pen.line_to(x, y) }
  @pen.fill()
}

// Fills from a skyline down to a level.
pub fn Brush.fill_under(self, down_to: F64, skyline: fn(F64) -> F64) {
  var corners = List.filled_by(201, i => (F64(i) / 200.0 * @width, 0.0))
  for edit corner in corners { corner.1 = skyline(corner.0) }
  @fill(corners + [(@width, down_to), (0.0, down_to)])
}
