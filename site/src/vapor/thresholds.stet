// Thins a pattern until it covers the right share of the sky. A slanting line of sight passes
// through more of a layer, so this is measured at several heights in the view.
import shading { Vec3, mix, saturate, vec3 }

const bands = 4
const band_height: F32 = 0.085
const lowest_sight: F32 = 0.05
const rays_in_a_band = 160

pub type Thresholds { by_band: List<F32> }

// `is_cloudy` says whether a ray meets cloud, for a threshold.
pub fn Thresholds.new(tenths: Int, is_cloudy: fn(Vec3, F32) -> Bool) -> Thresholds {
  by_band = List.filled_by(bands, band => {
    rays = List.filled_by(rays_in_a_band, number => ray_in(band, number))
    var threshold: F32 = 0, change: F32 = 2
    for _ in 0..9 {
      is_too_cloudy = rays.count(ray => is_cloudy(ray, threshold)) * 10 > tenths * rays.size
      threshold += if is_too_cloudy { change } else { -change }
      change /= 2.0
    }

    threshold
  })

  Thresholds { by_band }
}

// Steps of the golden ratio scatter the rays evenly across the view.
fn ray_in(band: Int, number: Int) -> Vec3 {
  up = lowest_sight + (F32(band) + F32(number) / F32(rays_in_a_band)) * band_height
  across = ((F32(number) * 0.618).floor_mod(1.0) - 0.5) * 0.64
  vec3(across, up, (1.0 - across * across - up * up).sqrt())
}

// The pattern is cloud where it's thicker than this.
pub fn Thresholds.along(self, ray: Vec3) -> F32 {
  place = (ray.y - lowest_sight) / band_height - 0.5
  band = place.to_int_clamped(0, bands - 2)
  mix(@by_band[band], @by_band[band + 1], saturate(place - F32(band)))
}
