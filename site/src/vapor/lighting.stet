// How the billows shade one another, and what color that makes them.
import shading { Rgb, Vec3, mix, saturate, smoothstep, vec3 }
import ../daylight { Sun }
import ../layers { Layer }
import ../paint/palette { Palette, gloom_under }
import ./grid { Grid }
import ./vapor { Vapor }
import ./volume { block }

const earth_radius: F32 = 6_371_000
const band_height: F32 = 50
const band_count = 360

// The creases close to a place shade it too. These are the strides out through them, in lumps.
const near_strides: [F32; 3] = [0.1, 0.2, 0.4]

const toward_open_sky = [vec3(0, 0.8, -0.6), vec3(-0.85, 0.35, -0.4), vec3(0.85, 0.35, -0.4)]

pub type Lighting {
  pub readonly toward_light: Vec3,

  // Under a gray sheet, the light comes from the sheet itself, and casts no shadows on the plain.
  pub readonly is_overcast: Bool,

  // For each block, how much cloud lies between it and the light, and how much of the sky it sees.
  obstruction: Grid,
  openness: Grid,

  // The paints for each band of height.
  palettes: List<Palette>,
}

pub fn Lighting.new(vapor: Vapor, sun: Sun, layers: [Layer]) -> Lighting {
  (is_overcast, gloom) = (layers.any(layer => layer.genus.is_gray_sheet()), gloom_under(layers))
  toward_light = if is_overcast { vec3(0, 0.98, -0.2) } else { sun.toward_light() }
  blocks = vapor.volume.clearance
  Lighting {
    toward_light,
    is_overcast,
    obstruction: blocks.mapped((place, clearance) => {
      if clearance > 3.0 { 0.0 } else { vapor.cloud_toward(place * block, toward_light) }
    }),
    openness: blocks.mapped((place, clearance) => {
      if clearance > 0.0 { 1.0 } else { openness_at(vapor, place * block) }
    }),
    palettes: List.filled_by(
      band_count,
      band => palette_at(F32(band) * band_height, sun).dulled(gloom),
    ),
  }
}

fn openness_at(vapor: Vapor, place: Vec3) -> F32 {
  toward_open_sky.sum(direction => 1.0 / (1.0 + vapor.cloud_toward(place, direction))) / 3.0
}

// The earth curves away beneath a tall cloud, so its top stays lit after the sun has left its base.
fn palette_at(height: F32, sun: Sun) -> Palette {
  dip = if sun.is_gone() { 0.0 } else { (2.0 * height / earth_radius).sqrt().to_degrees() }
  Palette.at(sun.elevation + dip)
}

pub inline fn Lighting.paints_at(self, height: F32) -> read Palette {
  @palettes[(height / band_height).to_int_clamped(0, band_count - 1)]
}

pub fn Lighting.color_at(self, vapor: Vapor, place: Vec3, distance: F32) -> Rgb {
  softness = vapor.softness_at(place)
  height = vapor.volume.meters_of(place).y
  colors = @paints_at(height)
  color =
    colors.on_cloud(@skylight_at(vapor, place, softness), @sunlight_at(vapor, place, softness))

  // Haze lies low, so it veils what's far away and near the ground.
  veil = 1.0 - fade(distance * vapor.volume.cell / 45_000.0 * fade(height / 2200.0))
  color.mix(@palettes[0].horizon.mix(colors.shade, 0.3), veil)
}

fn Lighting.sunlight_at(self, vapor: Vapor, place: Vec3, softness: F32) -> F32 {
  var point = place
  var nearby: F32 = 0
  for stride in near_strides {
    point += @toward_light * (stride * vapor.lump)
    nearby += vapor.density_at(point, softness) * stride * vapor.lump
  }

  far = @obstruction.sample(point / block)

  // Some light comes straight, and is soon stopped. The rest is scattered, and soaks in further.
  straight = fade(nearby * 0.5 + far * mix(2.5, 0.8, softness))
  scattered = fade(nearby * 0.06 + far * 0.5)

  // Light that only grazes a lump is spread more thinly over it.
  ahead = vapor.depth_at(place + @toward_light * (0.12 * vapor.lump), softness)
  facing = smoothstep(-0.03, 0.14, (vapor.depth_at(place, softness) - ahead) / vapor.lump)
  (0.6 * straight * mix(0.45, 1, max(facing, softness)) + 0.4 * scattered) * off_base(vapor, place)
}

fn Lighting.skylight_at(self, vapor: Vapor, place: Vec3, softness: F32) -> F32 {
  overhang = vapor.depth_at(place + vec3(0, 0.3, -0.08) * vapor.lump, softness) / vapor.lump
  (0.2 + @openness.sample(place / block)) * mix(1, 0.6, smoothstep(-0.2, 0.3, overhang))
    * off_base(vapor, place)
}

// A cloud darkens toward its base, and a larger cloud darkens more.
fn off_base(vapor: Vapor, place: Vec3) -> F32 {
  mix(fade(vapor.lump * vapor.volume.cell / 900.0), 1, smoothstep(0, 1.3, place.y / vapor.lump))
}

// The share of light that gets through. It's close to exp(-thickness), and quicker.
pub inline fn fade(thickness: F32) -> F32 { 1.0 / (1.0 + thickness * (1.0 + 0.6 * thickness)) }
