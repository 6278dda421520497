// Paints the land under the clouds: far hills, a patchwork of fields, and a river.
import random { Rng }
import shading { noise, vec2 }
import ../numbers { within }
import ./brush { Brush, bottom, horizon }

const crops: [u32; 7] = [0x86a04c, 0x6a8c45, 0xa9b25a, 0xd6bf6c, 0x587c44, 0xc2ab5e, 0x7d9a52]
const rows_of_fields = 15

pub fn paint_plain(brush: Brush) {
  var dice = random.new(11)
  paint_hills(brush, height: 2.6, haze: 0.97)
  paint_hills(brush, height: 1.2, haze: 0.84)
  for row in 0..rows_of_fields { paint_fields(brush, row, edit dice) }
  paint_streaks(brush, edit dice)
  paint_river(brush)
  for row in 2..rows_of_fields { paint_hedge(brush, row, edit dice) }
}

// Rolls gently between 0 and 1. Each strand rolls in its own way.
pub fn roll(along: F64, strand: F64) -> F64 { F64(noise(vec2(F32(along), F32(strand * 7.3)))) }

fn paint_hills(brush: Brush, height: F64, haze: F64) {
  brush.load(brush.lit(0x3f5f48, haze: haze).mix(brush.colors.horizon, F32(height * 0.12)))
  brush.fill_under(bottom, x => {
    horizon - height * (roll(x / 15.0, height) * 0.8 + roll(x / 3.5, height) * 0.2)
  })
}

// Goes from 0 at the horizon to 1 at the front of the plain.
fn nearness_of(row: Int) -> F64 { (F64(row) / F64(rows_of_fields)).pow(2.3) }

fn haze_at(nearness: F64) -> F64 { 0.8 * (nearness * -4.5).exp() }

// Where the far edge of a row of fields is.
fn edge_of(row: Int, x: F64) -> (F64, F64) {
  nearness = nearness_of(row)
  swell = roll(x / (14.0 + 50.0 * nearness), F64(row)) - 0.5
  (x, horizon + nearness * (bottom - horizon) + swell * 3.2 * nearness.pow(0.7))
}

fn paint_fields(brush: Brush, row: Int, edit dice: Rng) {
  nearness = nearness_of(row + 1)
  slant = nearness * within(edit dice, 8.0, 22.0) * (if row % 2 == 0 { 1.0 } else { -1.0 })
  var left = -25.0
  while left < brush.width + 25.0 {
    width = (5.0 + 45.0 * nearness) * within(edit dice, 0.5, 1.5)
    far = List.filled_by(7, i => edge_of(row, left + width * F64(i) / 5.9))
    near = far.reversed().map(((x, _)) => (x + slant, edge_of(row + 1, x + slant).1 + 0.3))
    brush.load(brush.lit(crops[dice.below(crops.size)], haze: haze_at(nearness)))
    brush.fill(far + near)
    left += width
  }
}

// Loose strokes over the fields keep them from looking flat.
fn paint_streaks(brush: Brush, edit dice: Rng) {
  for color in [u32(0xf0e09a), 0x35583c] {
    brush.load(brush.lit(color), alpha: 0.13)
    for _ in 0..300 {
      (x, nearness) = (dice.float() * brush.width, within(edit dice, 0.04, 0.9))
      y = horizon + nearness * (bottom - horizon)
      brush.dab(x, y, 1.0 + 4.0 * nearness, 0.05 + 0.2 * nearness)
    }
  }
}

// The middle of the river, and half of its width.
fn river_at(brush: Brush, y: F64) -> (F64, F64) {
  nearness = max(y - horizon, 0.0) / (bottom - horizon)
  bend = (nearness.sqrt() * 15.0).sin() * (2.0 + 20.0 * nearness)
  (brush.width * 0.56 + bend, 0.15 + 9.0 * nearness)
}

fn paint_river(brush: Brush) {
  var left = List<(F64, F64)>(), right = List<(F64, F64)>()
  for step in 8..=100 {
    y = horizon + (F64(step) / 100.0).pow(2.0) * (bottom - horizon)
    (middle, half) = river_at(brush, y)
    left.push((middle - half, y))
    right.push((middle + half, y))
  }

  brush.load(brush.colors.horizon.mix(brush.colors.lit, 0.25).mix(brush.colors.zenith, 0.15))
  brush.fill(left + right.reversed())
}

fn paint_hedge(brush: Brush, row: Int, edit dice: Rng) {
  nearness = nearness_of(row)
  var x = 0.0
  while x < brush.width {
    size = (0.16 + 1.15 * nearness) * within(edit dice, 0.5, 1.3)
    x += size * 1.1 + 0.12
    y = edge_of(row, x).1
    (middle, half) = river_at(brush, y)
    if roll(x / 6.0, F64(row) + 20.0) < 0.55 or (x - middle).abs() < half * 1.5 { continue }
    brush.load(brush.lit(0x27452f, haze: haze_at(nearness)))
    brush.dab(x, y - size * 0.45, size * 1.15 + 0.1, size * 0.9)
    brush.load(brush.lit(0x587c3c, haze: haze_at(nearness)))
    brush.dab(x + brush.light_side() * size * 0.3, y - size * 0.8, size * 0.7, size * 0.5)
  }
}
