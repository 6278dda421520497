// Follows a line of sight into the cloud.
import shading { Rgba, Vec3, black, mix, transparent }
import ./decks { Passage, seen_through }
import ./lighting { Lighting, fade }
import ./vapor { Vapor }

// Working out a color is slow, so it's done once for each share of a ray that the cloud stops.
const share_for_a_color: F32 = 0.5

// The billows that are seen from a place in a direction, through the layers on that line.
pub fn look(
  vapor: Vapor,
  lighting: Lighting,
  passages: [Passage],
  from: Vec3,
  direction: Vec3,
) -> Rgba {
  (entry, exit) = vapor.volume.depth.crossing(from, direction) else return transparent
  var along = entry, unblocked: F32 = 1, color = black

  // The share that has been stopped since the last color, and its distance weighted by that share.
  var share: F32 = 0, moment: F32 = 0
  while along < exit and unblocked > 0.0 {
    (stride, opacity) = stride_from(vapor, from + direction * along)
    stopped = if unblocked * (1.0 - opacity) < 0.04 { unblocked } else { unblocked * opacity }
    unblocked -= stopped
    share += stopped
    moment += stopped * along
    along += stride
    is_over = opacity == 0.0 or unblocked == 0.0 or along >= exit
    if share > share_for_a_color or (is_over and share > 0.0) {
      distance = moment / share
      place = from + direction * distance
      height = vapor.volume.meters_of(place).y
      color += seen_through(passages, lighting.color_at(vapor, place, distance), height) * share
      (share, moment) = (0.0, 0.0)
    }
  }

  if unblocked == 1.0 {
    transparent
  } else {
    (color / (1.0 - unblocked)).with_alpha(1.0 - unblocked)
  }
}

// Fills in the layers wherever the billows leave room, as faintly as `clearness` says.
pub fn backed_by(passages: [Passage], billows: Rgba, clearness: F32) -> Rgba {
  var color = black, unblocked = 1.0 - billows.a
  for passage in passages {
    color += passage.color.rgb() * (passage.color.a * unblocked)
    unblocked *= 1.0 - passage.color.a
  }

  added = (1.0 - billows.a - unblocked) * clearness
  if added == 0.0 { return billows }
  opacity = billows.a + added
  ((billows.rgb() * billows.a + color * clearness) / opacity).with_alpha(opacity)
}

// How far a ray can go next, and the share of its light that's stopped on the way.
inline fn stride_from(vapor: Vapor, place: Vec3) -> (F32, F32) {
  // Nothing stops a ray while it's under the volume's floor.
  claim if place.y < 0.0 { result.1 == 0.0 }

  run = vapor.volume.clear_run(place)
  if run > 0.0 { return (run, 0.0) }
  outside = -vapor.volume.depth.sample(place)
  if outside > 0.1 { return (outside + 0.3, 0.0) }
  softness = vapor.softness_at(place)
  depth = vapor.depth_at(place, softness)
  stride = vapor.lump * mix(0.045, 0.3, softness)
  if depth <= 0.0 { return (stride - depth * 0.8, 0.0) }
  (stride, 1.0 - fade(vapor.density_of(depth, softness) * stride))
}
