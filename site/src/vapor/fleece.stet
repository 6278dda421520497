// The dapples of altocumulus and the rolls of stratocumulus. Lengths here are in lumps, and a
// place's y is its height over the middle of the fleece.
import math { tau }
import random
import shading { Rgb, Rgba, Vec2, Vec3, black, mix, saturate, smoothstep, transparent, vec2, vec3 }
import ../paint/palette { Palette }
import ./creases { Creases }
import ./lighting { fade }
import ./tile { Tile, tile_side }

const lumps_across = 32

data Style {
  // How far overhead it is, and how far a lump reaches up and down from its middle.
  altitude: F32,
  rise: F32,

  // The lumps line up in rows. These say which way, how strictly, and how much longer than wide
  // a lump is.
  along: Vec2,
  order: F32,
  length: F32,

  // It gathers into rafts. These say how much it thins between them, and thickens within them.
  thinning: F32,
  thickening: F32,

  // How frayed its edges are, and how deeply it's creased.
  fraying: F32,
  carving: F32,

  // A ray's stride through it, how much light that stops, and how deep its shadows are.
  stride: F32,
  density: F32,
  heaviness: F32,
}

const dapples = Style {
  altitude: 19,
  rise: 0.2,
  along: vec2(0.77, -0.64),
  order: 0.14,
  length: 1.15,
  thinning: 2.1,
  thickening: 0.42,
  fraying: 0.5,
  carving: 0,
  stride: 0.22,
  density: 1.5,
  heaviness: 0.46,
}

const rolls = Style {
  altitude: 3.2,
  rise: 0.28,
  along: vec2(0.82, 0.57),
  order: 0.56,
  length: 1.8,
  thinning: 1.1,
  thickening: 1.6,
  fraying: 0.32,
  carving: 0.55,
  stride: 0.04,
  density: 2.3,
  heaviness: 1.25,
}

pub type Fleece { style: Style, lumps: Tile, blotches: Tile, creases: Creases }

pub fn Fleece.dappled(blotches: Tile, creases: Creases) -> Fleece {
  Fleece { style: dapples, lumps: lumps_of(dapples, blotches), blotches, creases }
}

pub fn Fleece.rolled(blotches: Tile, creases: Creases) -> Fleece {
  Fleece { style: rolls, lumps: lumps_of(rolls, blotches), blotches, creases }
}

fn lumps_of(style: Style, blotches: Tile) -> Tile {
  var lumps = Tile(-0.2), dice = random.new(9)
  spacing = tile_side / lumps_across
  for y in 0..tile_side by spacing {
    for x in 0..tile_side by spacing {
      center =
        vec2(F32(x), F32(y)) + vec2(F32(dice.float()), F32(dice.float())) * F32(spacing) * 0.8
      (peak, reach) = (F32(0.7 + 0.3 * dice.float()), F32(spacing) * 0.8)
      lumps.change_around(center, reach, (offset, value) => {
        max(value, peak - 1.2 * (offset / reach).length_squared())
      })
    }
  }

  lumps.change_all((point, value) => {
    rows = point.y * F32(lumps_across / 2) + 0.7 * blotches.at(point)
    mix(value, 1, style.order) + 1.7 * style.order * ((rows * F32(tau)).sin() - 1.0)
  })

  lumps
}

// How thick the fleece is at a place before it's creased. It's 1 at most.
inline fn Fleece.body_at(self, place: Vec3) -> F32 {
  point = vec2(place.xz().dot(@style.along) / @style.length, place.xz().cross(@style.along))
  up = place.y / @style.rise
  @lumps.at(point / F32(lumps_across)) - up * up * (0.6 + 1.4 * up * up)
}

fn Fleece.crease_at(self, place: Vec3) -> F32 {
  if @style.carving == 0.0 { return 0.0 }
  @style.carving
    * (@creases.at(place * 4.0) + 0.45 * @creases.at(vec3(place.z, place.x, place.y) * 11.0))
}

// What a ray sees, if only what's thicker than `threshold` is cloud. Each strand is another part of
// the pattern.
pub fn Fleece.look(
  self,
  ray: Vec3,
  strand: F32,
  threshold: F32,
  colors: Palette,
  toward_light: Vec3,
) -> Rgba {
  // The fleece curves down a little with the earth, so a level ray doesn't stay in it for ever.
  direction = vec3(ray.x, ray.y + 0.05, ray.z)
  middle =
    vec3(ray.x, 0, ray.z) * (@style.altitude / direction.y) + vec3(56, 0, 86.5) * (strand - 1.0)
  edge = threshold - @unevenness_at(middle, direction)
  exit = @style.rise / direction.y
  var along = -exit, unblocked: F32 = 1, color = black

  // As for the billows, a color is worked out once for each share of the ray that's stopped.
  var share: F32 = 0, moment: F32 = 0
  while along < exit and unblocked > 0.0 {
    place = middle + direction * along
    body = @body_at(place) - edge
    depth = if body > 0.0 { max(body - @crease_at(place), 0.0) } else { 0.0 }
    stopped = min((unblocked + 0.04) * (1.0 - fade(depth * @style.density)), unblocked)
    unblocked -= stopped
    share += stopped
    moment += stopped * along
    along += max(@style.stride, -0.25 * body)
    if share > 0.0 and (depth == 0.0 or unblocked == 0.0 or along >= exit) {
      color += @color_at(middle + direction * (moment / share), edge, colors, toward_light) * share
      (share, moment) = (0.0, 0.0)
    }
  }

  if unblocked == 1.0 { return transparent }
  (color / (1.0 - unblocked)).with_alpha(1.0 - unblocked)
}

fn Fleece.unevenness_at(self, middle: Vec3, direction: Vec3) -> F32 {
  patch = @blotches.at(middle.xz() / @style.altitude * vec2(0.17, 0.11) + 0.2)
  fray = @blotches.at(middle.xz() * vec2(0.3, 0.16))
  gathering = if patch < 0.0 { @style.thinning } else { @style.thickening }
  gathering * patch + @style.fraying * fray * smoothstep(0.08, 0.3, direction.y)
}

fn Fleece.color_at(self, place: Vec3, edge: F32, colors: Palette, toward_light: Vec3) -> Rgb {
  near = place + toward_light * 0.05
  crease = @crease_at(place)
  slope = @body_at(place) - crease - (@body_at(near) - @crease_at(near))
  facing = mix(1.0 - 0.6 * @style.heaviness, 1, smoothstep(-0.2, 0.3, slope))
  obstruction = max(@body_at(place + toward_light * 0.25) - edge, 0.0)
  overhang = saturate(@body_at(vec3(place.x, 0, place.z)) - edge) * smoothstep(0.25, -0.2, place.y)
  skylight = 1.1 - @style.heaviness * (0.3 * overhang + 0.7 * crease)
  sunlight = facing * fade((obstruction + overhang) * @style.heaviness)
  colors.on_cloud(skylight, sunlight).mix(colors.shining(), smoothstep(0.6, 0.95, sunlight))
}
