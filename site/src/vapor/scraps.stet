// The scraps of scud. They stand in rows that face the painter, each smaller and lower in the view
// than the last. A point of the view is where a ray is, once it has gone 1 ahead.
import shading {
  Rgba, Vec2, Vec3, fract, mix, random, saturate, sign, smoothstep, transparent, vec2,
}
import ../paint/palette { Palette }
import ./lighting { fade }
import ./tile { Tile }

// Each scrap has a slot of its row to itself. These lengths are in the row's `size`.
const slot_width: F32 = 18
const row_spacing: F32 = 0.77
const largest_radius: F32 = 1.17

// No shred of a scrap is further from its middle than this many times its radius.
const reach: F32 = 2

// The farther rows are seen more nearly edge on, and so are flatter.
data Row { height: F32, size: F32, flatness: F32, shift: F32 }

// From the farthest to the nearest.
const rows = receding_rows()

fn receding_rows() -> List<Row> {
  var found = List<Row>(), height: F32 = 0.02
  while height < 0.46 {
    (size, flatness) = (0.002 + 0.09 * height, mix(1.55, 1.1, smoothstep(0, 0.3, height)))

    // Steps of the golden ratio keep one row's scraps clear of the next's.
    found.push(Row { height, size, flatness, shift: fract(F32(found.size) * 0.618) })
    height += row_spacing * size / flatness
  }

  found
}

// What a ray sees of the scraps.
pub fn scraps_on(ray: Vec3, wind: Int, blotches: Tile, colors: Palette) -> Rgba {
  point = ray.xy() / ray.z

  // How many radii longer a scrap's tail is than its head. It's negative if the tail points left.
  pull = 6.5 * F32(wind) / (F32(wind.abs()) + 90.0)

  // The scraps are thinner for being longer, and their slots move downwind to hold their tails.
  (thinness, lead) = (1.0 + 0.18 * pull.abs().sqrt() + 0.11 * pull.abs(), pull * largest_radius)
  var darkness: F32 = 0, opacity: F32 = 0
  for number, row in rows {
    up = (point.y - row.height) * row.flatness * thinness
    if up.abs() > reach * largest_radius * row.size { continue }
    along = (point.x / row.size - lead) / slot_width + row.shift
    slot = along.floor()
    place = vec2((along - slot - 0.5) * slot_width + lead, up / row.size)
    scrap = scrap_at(place, number * 1000 + slot.to_int_clamped(), pull, blotches) else continue
    darkness = mix(darkness, scrap.darkness, scrap.opacity)
    opacity = mix(opacity, 1, scrap.opacity)
  }

  if opacity == 0.0 { return transparent }
  rim = colors.hollow.mix(colors.grazed, 0.12)
  (rim * mix(0.8, 0.55, darkness / opacity)).with_alpha(opacity)
}

data Scrap { opacity: F32, darkness: F32 }

// `place` is measured from the middle of a slot in calm air.
fn scrap_at(place: Vec2, slot: Int, pull: F32, blotches: Tile) -> Scrap? {
  luck = vec2(random(2 * slot), random(2 * slot + 1))
  torn = (place - vec2(2.0 * luck.x - 1.0, 0)) / mix(0.42, largest_radius, luck.y) * vec2(0.9, 1)

  // Finds the spot of a calm scrap that the wind has dragged here. The tail tapers and lifts.
  downwind = torn.x * sign(pull)
  dragged = max(downwind, 0.0) * pull.abs() / (1.0 + pull.abs())
  spot = vec2(torn.x - dragged * sign(pull), torn.y * (1.0 + 0.28 * dragged) - 0.25 * dragged)
  if spot.length_squared() > reach * reach { return none }

  // A disk is bent out of shape, and then its edge is eaten away. The grain is drawn out less than
  // the disk, or a tail would be a smooth smear.
  grain = vec2(mix(spot.x, torn.x, 0.22), torn.y / (1.0 + 0.05 * pull.abs())) * 0.1 + luck * 7.0
  bend = vec2(blotches.at(grain + 0.3), blotches.at(grain + 0.6)) * 0.8
  rag = grain + bend * 0.03
  lumps = blotches.at(rag * 1.6)
  body = 0.85 * (1.0 - (spot + bend).length()) - smoothstep(0.7 * reach, reach, spot.length())
  (shreds, fraying) = (blotches.at(rag * 4.3), smoothstep(0, 2, dragged))
  depth = body + 0.55 * lumps + 0.24 * shreds + fraying * (0.15 * lumps + 0.26 * shreds - 0.1)
  if depth <= 0.0 { return none }

  // What light there is comes from the sheet above.
  relief = lumps - blotches.at(rag * 1.6 + vec2(0, 0.03))
  darkness = saturate(0.45 + 0.45 * depth - 0.3 * (spot.y + bend.y) - 0.4 * relief)
  Scrap { opacity: 1.0 - fade(depth * mix(6, 3.8, fraying)), darkness }
}
