// How thick the cloud is at each place, once its billows have been creased.
import shading { Vec3, mix, saturate, vec3 }
import ./creases { Creases }
import ./volume { Volume, block }

pub data Vapor {
  volume: Volume,
  creases: Creases,

  // The width of the largest lumps on a billow, in cells.
  lump: F32,
}

// Slabs are soft, and so is the thin new cloud just above the base.
pub inline fn Vapor.softness_at(self, place: Vec3) -> F32 {
  max(@volume.softness.sample(place / block), 0.35 - place.y * @volume.cell / 2500.0)
}

// How far inside the cloud a place is, in cells. It's negative outside.
pub fn Vapor.depth_at(self, place: Vec3, softness: F32) -> F32 {
  // A volume's floor is the cloud's base, so this is what cuts the lowest billows off flat.
  claim if place.y < 0.0 { result < 0.0 }

  if place.y < 0.0 { return place.y }

  // The deepest creases reach into the base too, so that it's a little ragged.
  var depth = min(@volume.depth.sample(place), place.y + 0.16 * @lump)
  var point = place / @lump

  // The wind combs a slab into fibers.
  if softness > 0.5 {
    depth -= (softness - 0.5) * 0.6 * @lump * @creases.at(point * vec3(0.2, 1.6, 1))
  }

  var carving = @lump * mix(0.52, 0.2, softness)
  for _ in 0..3 {
    if depth <= -0.15 * @lump { break }
    depth -= carving * @creases.at(point)
    point = vec3(point.z, point.x, point.y) * 2.6
    carving *= 0.42
  }

  depth
}

// How much light a cell's length of cloud stops, at this depth. A heap has a crisp edge, and a
// slab of ice fades in gently.
pub inline fn Vapor.density_of(self, depth: F32, softness: F32) -> F32 {
  saturate(depth / (@lump * mix(0.08, 0.5, softness))) * mix(22, 4, softness) / @lump
}

pub inline fn Vapor.density_at(self, place: Vec3, softness: F32) -> F32 {
  @density_of(@depth_at(place, softness), softness)
}

// Roughly how much cloud lies in a direction, measured in lumps. It ignores the creases.
pub fn Vapor.cloud_toward(self, from: Vec3, direction: Vec3) -> F32 {
  var place = from
  var cloud: F32 = 0, stride: F32 = 1.2
  while cloud < @lump * 9.0 and @volume.depth.holds(place) {
    run = @volume.clear_run(place)
    if run == 0.0 {
      cloud += stride * saturate(@volume.depth.sample(place) / @lump * 3.0 - 0.25)
    }

    place += direction * max(run, stride)
    stride = min(stride * 1.15, 3.0)
  }

  cloud / @lump
}
