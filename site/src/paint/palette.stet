// The paints for each height of the sun. They're kept as sRGB values, and mixed as paints are.
import shading { Rgb, gray, rgb, saturate, srgb, white }
import ../layers { Genus, Layer }

pub data Palette {
  // The sky overhead, at the horizon, and toward the sun.
  zenith: Rgb,
  horizon: Rgb,
  glow: Rgb,

  // A cloud in full light, in grazing light, in open shade and in its deepest hollows.
  lit: Rgb,
  grazed: Rgb,
  shade: Rgb,
  hollow: Rgb,

  // The light that falls on the land, and the haze that's over even the nearest of it.
  land: Rgb,
  mist: F32 = 0,
}

data Swatch { elevation: F32, paints: [u32; 8] }

// From the night up to the day. The paints are in the order of a Palette's fields.
const swatches = [
  swatch(-17, [0x060b1f, 0x1d2b4c, 0x1d2b4c, 0xa3b3d2, 0x5b6a90, 0x283356, 0x11162c, 0x2f3c63]),
  swatch(-10, [0x0b1230, 0x2e3460, 0x47406c, 0x2c335c, 0x2c335c, 0x2c335c, 0x161a34, 0x2c3358]),
  swatch(-6, [0x15204c, 0x655082, 0xa2607c, 0x42436f, 0x42436f, 0x40426e, 0x202242, 0x45456e]),
  swatch(-2, [0x23346a, 0xc67f8c, 0xf58a66, 0xea7d86, 0x9a5f88, 0x575485, 0x2d2b50, 0x7a6485]),
  swatch(1, [0x2e4782, 0xf0ab88, 0xffb866, 0xffab76, 0xd67f7e, 0x6d6898, 0x39365c, 0xc4908a]),
  swatch(6, [0x305896, 0xefcfa8, 0xffdc96, 0xffdca2, 0xe5a88e, 0x8182ab, 0x414368, 0xf6c496]),
  swatch(16, [0x265ba4, 0xcbd9db, 0xfff0c8, 0xfff3da, 0xdccbc6, 0x8495bb, 0x3f4c72, 0xffeccb]),
  swatch(38, [0x1f5db2, 0xb5d4ea, 0xeaf2f6, 0xfffdf5, 0xd6d9e4, 0x8aa1c6, 0x425477, 0xffffff]),
]

fn swatch(elevation: F32, paints: [u32; 8]) -> Swatch { Swatch { elevation, paints } }

// `elevation` is the sun's, in degrees.
pub fn Palette.at(elevation: F32) -> Palette {
  next = swatches.partition_point(it => it.elevation <= elevation).clamp(1, swatches.size - 1)
  (lower, upper) = (swatches[next - 1], swatches[next])
  along = saturate((elevation - lower.elevation) / (upper.elevation - lower.elevation))
  mixed = List.filled_by(8, i => paint(lower.paints[i]).mix(paint(upper.paints[i]), along))
  [zenith, horizon, glow, lit, grazed, shade, hollow, land] = mixed else panic("there are eight")
  Palette { zenith, horizon, glow, lit, grazed, shade, hollow, land }
}

// The color of cloud that gets these shares of the sky's light and the sun's.
pub inline fn Palette.on_cloud(self, skylight: F32, sunlight: F32) -> Rgb {
  shadow = @hollow.mix(@shade, skylight)
  shadow.mix(@grazed, saturate(sunlight * 1.8)).mix(@lit, saturate(sunlight * 2.0 - 0.7))
}

// The color of cloud that's so thin that the light shines right through it.
pub fn Palette.shining(self) -> Rgb { (@lit.mix(@glow, 0.12) * 1.14).min(white) }

// The share of the daylight that's lost beneath a sky's gray sheets. It's 0 if there are none.
pub fn gloom_under(layers: [Layer]) -> F32 {
  var gloom: F32 = 0
  for layer in layers { gloom = max(gloom, gloom_of(layer.genus)) }

  gloom
}

table gloom_of(genus: Genus) -> F32 {
  :altostratus  => 0.12
  :stratus      => 0.16
  :nimbostratus => 0.45
  else          => 0.0
}

// Under a gray sheet there's no blue and no sunshine, and just a tinge of the hour's color.
pub fn Palette.dulled(self, gloom: F32) -> Palette {
  if gloom == 0.0 { return self }
  warm = grayed(@grazed.mix(@horizon, 0.4), 0.62) * (1.0 - gloom)
  cool = grayed(@shade, 0.75) * (1.0 - gloom)
  Palette {
    zenith: cool.mix(warm, 0.5),
    horizon: warm,
    glow: warm,
    lit: warm * 1.04,
    grazed: cool.mix(warm, 0.45),
    shade: cool * 0.95,
    hollow: cool * 0.66,
    land: grayed(@land, 0.7) * (0.85 - 0.6 * gloom),
    mist: 0.22 + 0.2 * gloom,
  }
}

fn grayed(color: Rgb, share: F32) -> Rgb {
  color.mix(gray(0.3 * color.r + 0.59 * color.g + 0.11 * color.b), share)
}

// A color as CSS writes it, 0xrrggbb.
pub fn paint(hex: u32) -> Rgb {
  rgb(F32((hex >> 16) & 255), F32((hex >> 8) & 255), F32(hex & 255)) / 255.0
}

pub fn css_color(color: Rgb, alpha: F64 = 1.0) -> Text {
  "rgb({byte(color.r)} {byte(color.g)} {byte(color.b)} / {alpha.to_fixed(3)})"
}

pub fn byte(level: F32) -> u8 { u8((level * 255.0 + 0.5).to_int_clamped(0, 255)) }

expect css_color(Palette.at(70).zenith) == "rgb(31 93 178 / 1.000)"
expect css_color(Palette.at(-30).zenith, alpha: 0.5) == "rgb(6 11 31 / 0.500)"
expect byte(Palette.at(-8).zenith.r) == (0x0b + 0x15) / 2
