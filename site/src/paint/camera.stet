// Where the painter stands, and how places in the sky fall on the picture.
import shading { Vec3, vec3 }
import ../cloud { Cloud }

// The share of the picture's height that's sky.
const sky_share = 0.79

// The painter stands back by this many times the height of the sky that has to fit.
const skies_away = 2.4

// The painter stands on the ground at `x`, `distance` meters in front of the main tower. A meter at
// the tower covers `scale` pixels. The picture is upright, so that heights are evenly spaced on it.
pub data Camera { width: Int, height: Int, x: F64, distance: F64, scale: F64 }

// Stands back far enough to take in the whole cloud, and a little downwind.
pub fn Camera.framing(cloud: Cloud, width: Int, height: Int) -> Camera {
  meters_of_sky = 2400.0 + 1.02 * F64(height_to_fit(cloud))
  var left = -0.6 * meters_of_sky, right = 0.6 * meters_of_sky
  for slab in cloud.billows().filter(billow => billow.shape == :slab) {
    left = min(left, F64(slab.x - slab.radius))
    right = max(right, F64(slab.x + slab.radius))
  }

  Camera {
    width,
    height,
    x: (left + right) / 2.0,
    distance: skies_away * meters_of_sky,
    scale: min(horizon_of(height) / meters_of_sky, 0.94 * F64(width) / (right - left)),
  }
}

// Low, shallow heaps come almost overhead, and would loom like towers if the view closed in on
// them. So the shallower they are, the further it steps back.
fn height_to_fit(cloud: Cloud) -> Int {
  // The view of a deeper cloud is left alone.
  claim if cloud.stature - cloud.base >= 1500 { result == cloud.stature }

  depth = cloud.stature - cloud.base
  if depth <= 0 { return cloud.stature }

  // The second limit eases the step in, so that the view doesn't jump during a drag.
  max(cloud.stature, min(4000 - depth, cloud.stature + 6 * (1500 - depth)))
}

// The same view, in a picture that has about this many pixels at most.
pub fn Camera.shrunk_to(self, pixels: F64) -> Camera {
  ratio = min((pixels / F64(@width * @height)).sqrt(), 1.0)
  Camera {
    ..self,
    width: (F64(@width) * ratio).round().to_int_clamped(1),
    height: (F64(@height) * ratio).round().to_int_clamped(1),
    scale: @scale * ratio,
  }
}

// The row of the horizon, in a picture of this height.
pub fn horizon_of(height: Int) -> F64 { F64(height) * sky_share }

pub fn Camera.horizon(self) -> F64 { horizon_of(@height) }

// How many pixels a meter covers, at z meters behind the tower.
pub fn Camera.scale_at(self, z: Int) -> F64 { @scale * @distance / (@distance + F64(z)) }

pub fn Camera.project(self, x: Int, height: Int, z: Int) -> (F64, F64) {
  scale = @scale_at(z)
  (F64(@width) / 2.0 + (F64(x) - @x) * scale, @horizon() - F64(height) * scale)
}

pub fn Camera.eye(self) -> Vec3 { vec3(F32(@x), 0.0, F32(-@distance)) }

// The direction in which a point of the picture is seen.
pub fn Camera.ray(self, x: F64, y: F64) -> Vec3 {
  ray = vec3(F32(x - F64(@width) / 2.0), F32(@horizon() - y), F32(@scale * @distance))
  ray / ray.length()
}

// The same, if the view had never been widened to fit an anvil. Other bubbles make an anvil of
// another width, which moves what's found by `ray`, but not by this.
pub fn Camera.steady_ray(self, x: F64, y: F64) -> Vec3 {
  Camera { ..self, distance: skies_away, scale: @horizon() }.ray(x, y)
}

// The place on the plain that a point below the horizon shows. The plain is tipped toward the
// viewer, as painters do, since from the ground it would be just a line.
pub fn Camera.ground_at(self, x: F64, y: F64) -> Vec3 {
  nearness = (y - @horizon()) / (F64(@height) - @horizon())
  away = 1.25 / (1.0 + 2.2 * nearness)
  vec3(F32(@x + (x - F64(@width) / 2.0) / @scale * away), 0.0, F32(@distance * (away - 1.0)))
}
