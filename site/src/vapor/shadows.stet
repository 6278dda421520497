// The shadows that the clouds cast on the plain.
import shading { Rgba, Vec3, rgb, smoothstep, transparent }
import ./lighting { fade }
import ./vapor { Vapor }

const shadow_color = rgb(0.07, 0.13, 0.24)

// `ground` is in meters.
pub fn shadow_at(vapor: Vapor, ground: Vec3, toward_light: Vec3) -> Rgba {
  place = vapor.volume.place_of(ground)
  (entry, _) = vapor.volume.depth.crossing(place, toward_light) else return transparent
  obstruction = vapor.cloud_toward(place + toward_light * (entry + 0.01), toward_light)
  if obstruction == 0.0 { return transparent }

  // Shadows melt away as the light nears the horizon.
  shadow_color.with_alpha(0.42 * (1.0 - fade(obstruction)) * smoothstep(0.02, 0.25, toward_light.y))
}
