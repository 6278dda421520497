// The underside of a gray sheet.
import shading { Rgb, Vec3, saturate, smoothstep, vec2 }
import ../layers { Genus }
import ../paint/palette { Palette }
import ./tile { Tile }

pub fn sheet_color(genus: Genus, blotches: Tile, colors: Palette, ray: Vec3) -> Rgb {
  // Altostratus is drawn out into smooth bands. The lower sheets sag, and are smudged.
  (stretch, raggedness): (F32, F32) = match genus {
    :altostratus => (0.4, 0.05)
    :nimbostratus => (1.0, 0.5)
    else => (0.7, 0.15)
  }

  point = ray.xz() / (ray.y + 0.03) * vec2(0.22 * stretch, 0.13)
  swirled = point + vec2(0.04, 0.03) * blotches.at(point * 1.3 + 0.3)
  thickness = blotches.at(swirled)

  // The light comes in under the sheet from far away, so it finds the far side of each sag.
  relief = thickness - blotches.at(swirled + vec2(0, 0.022))
  light = 0.55 - 0.3 * thickness + (0.15 + 0.5 * raggedness) * relief - 0.5 * ray.y
  color = colors.shade.mix(colors.lit, saturate(light + 0.15))
  smudge = blotches.at(swirled * 1.7 + 0.5) + 0.2 * blotches.at(point * 7.0)
  color.mix(colors.hollow, raggedness * smoothstep(0.05, 0.8, smudge))
}
