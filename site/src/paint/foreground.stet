// Paints the hill that the painter stands on, with its trees and a farmhouse.
import browser
import math { tau }
import random { Rng }
import ../numbers { within }
import ./brush { Brush, bottom }
import ./palette { paint }
import ./plain { roll }

// Each goes from dark to light.
const leaves: [u32; 4] = [0x16301f, 0x274a2b, 0x466c34, 0x7c9844]
const grasses: [u32; 5] = [0x213d26, 0x31522c, 0x4a6d33, 0x6f8a3c, 0xa3a850]

pub fn paint_foreground(brush: Brush) {
  var dice = random.new(5)
  farm = brush.width * 0.86
  paint_tree(brush, farm + 5.5, 1.1, 5.2, edit dice)
  paint_tree(brush, farm + 8.0, 1.0, 4.2, edit dice)
  paint_tree(brush, farm - 5.0, 2.2, 1.9, edit dice)
  paint_house(brush, farm)
  paint_tree(brush, brush.width * 0.075, 6.4, 5.0, edit dice)
  paint_tree(brush, brush.width * 0.075 + 9.0, 3.2, 2.7, edit dice)
  paint_meadow(brush, edit dice)
}

// The hill is high at each side, and dips in the middle to show the plain.
fn brow_at(brush: Brush, x: F64) -> F64 {
  across = x / brush.width
  93.6 + 3.6 * ((across - 0.55) * 5.6).cos() + roll(x / 9.0, 3.0) * 0.8
}

fn paint_meadow(brush: Brush, edit dice: Rng) {
  brush.load(brush.lit(grasses[1]))
  brush.fill_under(bottom, x => brow_at(brush, x))
  for lightness, color in grasses {
    brush.load(brush.lit(color), alpha: 0.55)
    for _ in 0..420 {
      // The light catches the grass along the brow.
      (x, down) = (dice.float() * brush.width, dice.float().pow(0.5 + 0.6 * F64(lightness)))
      brow = brow_at(brush, x)
      y = brow + 0.2 + down * (bottom - brow)
      brush.dab(x, y, 0.09 + 0.09 * down, 0.45 + 0.8 * down, turn: within(edit dice, -0.1, 0.7))
    }
  }
}

// `across` and `up` are the radii of its crown.
fn paint_tree(brush: Brush, x: F64, across: F64, up: F64, edit dice: Rng) {
  foot = brow_at(brush, x) + 0.5
  middle = foot - up - across * 0.4
  brush.load(brush.lit(0x2b241c))
  brush.fill([(x - across * 0.1, foot), (x, middle - up * 0.5), (x + across * 0.1, foot)])
  boughs = List.filled_by(16, i => {
    (angle, outward) = (F64(i) * 2.4, (F64(i) / 16.0).sqrt() * 0.85)
    (x + angle.cos() * outward * across, middle + angle.sin() * outward * up)
  })

  for lightness, color in leaves {
    brush.load(brush.lit(color), alpha: 0.85)
    lift = F64(lightness) * 0.06
    for (bough_x, bough_y) in boughs {
      center = (bough_x + brush.light_side() * lift * across, bough_y - lift * up)
      paint_leaves(brush, center, across * (0.33 - lift), up * (0.33 - lift), edit dice)
    }
  }
}

fn paint_leaves(brush: Brush, center: (F64, F64), across: F64, up: F64, edit dice: Rng) {
  size = (across * up).sqrt() * 0.42
  for _ in 0..9 {
    (angle, outward) = (dice.float() * tau, dice.float().sqrt())
    (x, y) = (center.0 + angle.cos() * outward * across, center.1 + angle.sin() * outward * up)
    brush.dab(x, y, size, size * 0.6, turn: angle * 3.0)
  }
}

fn paint_house(brush: Brush, x: F64) {
  (gable, front) = if brush.light_side() < 0.0 {
    (0xf6ecd6, 0xbdb5ae)
  } else {
    (0xa9a6ac, 0xeee4d0)
  }

  brush.pen.save()
  brush.pen.translate(x, brow_at(brush, x))
  brush.load(brush.lit(u32(gable)))
  brush.fill([(-3.0, 1.0), (-3.0, -2.2), (-1.8, -3.7), (-0.6, -2.2), (-0.6, 1.0)])
  brush.load(brush.lit(u32(front)))
  brush.pen.fill_rect(-0.65, -2.3, 4.0, 3.3)
  brush.pen.fill_rect(1.2, -4.4, 0.45, 1.0)
  brush.load(brush.lit(0xa24a34))
  brush.fill([(-1.9, -3.8), (2.4, -3.8), (3.7, -2.1), (-0.6, -2.1)])
  brush.load(brush.lit(0x39404e).mix(paint(0xffcf70), brush.darkness()))
  for left in [-2.1, 0.2, 1.9] { brush.pen.fill_rect(left, -1.6, 0.6, 0.75) }
  brush.pen.restore()
}
