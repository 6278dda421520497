// The streaks of cirrus, and the veil of cirrostratus.
import random { Rng }
import shading { Rgba, Vec2, Vec3, mix, smoothstep, vec2 }
import ../paint/palette { Palette }
import ./lighting { fade }
import ./tile { Tile, tile_side }

const tails_in_a_tile = 26
const hairs_in_a_tail = 64

pub type Ice { tails: Tile, blotches: Tile }

pub fn Ice.new(blotches: Tile) -> Ice {
  var tails = Tile(0.0), dice = random.new(12)
  for number in 0..tails_in_a_tile {
    head = vec2(F32(number) * 0.618 + 0.3 * F32(dice.float()), F32(number) / F32(tails_in_a_tile))
    add_tail(edit tails, head * F32(tile_side), edit dice)
  }

  Ice { tails, blotches }
}

// A mare's tail falls from a tuft, and then fans out along x.
fn add_tail(edit tails: Tile, head: Vec2, edit dice: Rng) {
  (length, hook) = (between(edit dice, 110, 250), between(edit dice, 10, 75))
  breadth = between(edit dice, 18, 55)
  for _ in 0..hairs_in_a_tail {
    (side, reach) = (F32(dice.float() - dice.float()), length * between(edit dice, 0.3, 1))
    root = head + vec2(-0.6 * side * breadth, between(edit dice, -7, 7))
    (width, strength) = (mix(1.1, 4, F32(dice.float().pow(4.0))), between(edit dice, 0, 0.28))
    for step in 0..reach.to_int_clamped() {
      along = F32(step) / length
      fall = 1.0 - fade(along * 5.0)
      place = root + vec2(F32(step) * fall, hook * fall + side * breadth * along)
      weight = strength / width * fall * smoothstep(reach, 0.3 * reach, F32(step))
      tails.change_around(place, width, (offset, value) => {
        value + weight * max(1.0 - (offset / width).length_squared(), 0.0)
      })
    }
  }
}

fn between(edit dice: Rng, low: F32, high: F32) -> F32 { mix(low, high, F32(dice.float())) }

// The pattern trails downwind, and a stronger wind draws it out further.
fn point_of(ray: Vec3, strand: F32, wind: Int) -> Vec2 {
  stretch = (0.65 + F32(wind.abs()) / 130.0) * (if wind < 0 { -1.0 } else { 1.0 })
  ray.xz() / (ray.y + 0.07) * vec2(0.36 / stretch, 0.25) + vec2(0.37, 0.23) * strand
}

// Fine fibers, in broad bands that run along x.
fn Ice.fibers_at(self, point: Vec2) -> F32 {
  bent = point + vec2(0, 0.06) * @blotches.at(point * 0.25)
  combed = vec2(0.35 * bent.x, 5.0 * (bent.y - 0.15 * bent.x))
  0.65 * @blotches.at(bent * vec2(0.25, 0.9)) + 0.35 * @blotches.at(combed)
}

// What a ray sees, if only what's thicker than `threshold` is cloud.
pub fn Ice.streaks(
  self,
  ray: Vec3,
  strand: F32,
  wind: Int,
  threshold: F32,
  colors: Palette,
) -> Rgba {
  point = point_of(ray, strand, wind)
  wavering = point + vec2(0, 0.025) * @blotches.at(point * 0.7)
  depth = max(@tails.at(wavering) + 0.65 * @fibers_at(point) - threshold, 0.0)
  colors.lit.with_alpha(0.92 * (1.0 - fade(depth * 2.2)))
}

// A slanting ray passes through more of the veil.
pub fn Ice.veil(self, ray: Vec3, strand: F32, wind: Int, colors: Palette) -> Rgba {
  thickness = (1.0 + 0.7 * @fibers_at(point_of(ray, strand, wind))) * 0.3 / (ray.y + 0.15)
  colors.lit.mix(colors.horizon, 0.5).with_alpha(min(1.0 - fade(thickness), 0.75))
}
