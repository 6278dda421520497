// Melts the billows into one body of vapor, which rays can be sent through.
import shading { Vec3, mix, saturate, smoothstep, vec3 }
import ../cloud { Billow, swelling_time }
import ./grid { Grid }

const most_cells: F32 = 2_400_000

// What changes slowly is kept in coarser grids, whose blocks are this many cells across.
pub const block: F32 = 2

// Places and lengths in a volume are in cells, from its lower left front corner.
pub type Volume {
  // That corner and the side of a cell, in meters. The corner is level with the cloud's base.
  pub readonly corner: Vec3,
  pub readonly cell: F32,

  // How far inside the billows each cell is. It's negative outside them.
  pub readonly depth: Grid,

  // For each block, how much it's like a slab and not a heap, from 0 to 1.
  pub readonly softness: Grid,

  // For each block, how many steps along the axes it takes to reach a block that has cloud in it.
  pub readonly clearance: Grid,
}

// The billows as they are `age` seconds after the first bubble left the ground.
pub fn Volume.new(billows: [Billow], base: Int, age: Int) -> Volume {
  claim result.corner.y == F32(base)

  var volume = Volume.around(billows, base)
  for billow in billows {
    if age <= billow.time { continue }
    swelling = smoothstep(0, F32(swelling_time), F32(age - billow.time)).sqrt()
    volume.add(billow, swelling)
  }

  measure_clearance(edit volume.clearance)
  volume
}

fn Volume.around(billows: [Billow], base: Int) -> Volume {
  var low = vec3(-500, F32(base), -500), high = vec3(500, F32(base + 500), 500)
  for billow in billows {
    low = low.min(center_of(billow) - radii_of(billow) * 1.3)
    high = high.max(center_of(billow) + radii_of(billow) * 1.3)
  }

  corner = vec3(low.x, F32(base), low.z)
  size = high - corner
  cell = (size.x * size.y * size.z / most_cells).cbrt()
  Volume {
    corner,
    cell,
    depth: grid_of(size / cell, -1.5),
    softness: grid_of(size / cell / block, 0.0),
    clearance: grid_of(size / cell / block, 1000.0),
  }
}

fn grid_of(size: Vec3, value: F32) -> Grid {
  Grid(
    size.x.to_int_clamped(0) + 2,
    size.y.to_int_clamped(0) + 2,
    size.z.to_int_clamped(0) + 2,
    value,
  )
}

fn center_of(billow: Billow) -> Vec3 { vec3(F32(billow.x), F32(billow.height), F32(billow.z)) }

fn radii_of(billow: Billow) -> Vec3 {
  vec3(F32(billow.radius), F32(billow.rise), F32(billow.radius))
}

pub fn Volume.place_of(self, meters: Vec3) -> Vec3 {
  // What's a meter or more under the cloud's base is under the floor, in any volume of a sky's
  // size.
  claim if 0.0 <= meters.y <= @corner.y - 1.0 and @corner.y <= 1e5 and 1.0 <= @cell <= 1e4 {
    result.y < 0.0
  }

  (meters - @corner) / @cell
}

pub fn Volume.meters_of(self, place: Vec3) -> Vec3 { place * @cell + @corner }

fn Volume.add(edit self, billow: Billow, swelling: F32) {
  center = @place_of(center_of(billow))
  radii = radii_of(billow) * (swelling / @cell)
  squash = vec3(radii.y / radii.x, 1, radii.y / radii.z)
  melting: F32 = if billow.shape == :slab { 0.9 } else { 0.5 }
  @depth.change_around(center, radii + 1.5, (offset, depth) => {
    smooth_max(depth, radii.y - (offset * squash).length(), melting)
  })

  reach = (radii + 2.0) / block
  @clearance.change_around(center / block, reach, (offset, clearance) => {
    if (offset / reach).length_squared() < 1.0 { 0.0 } else { clearance }
  })

  if billow.shape == :slab {
    @softness.change_around(center / block, reach, (offset, softness) => {
      max(softness, saturate(2.5 * (1.0 - (offset / reach).length_squared())))
    })
  }
}

// The larger of two depths, with the corner between them rounded off.
inline fn smooth_max(a: F32, b: F32, rounding: F32) -> F32 {
  overlap = saturate(1.0 - (a - b).abs() / rounding)
  (if a > b { a } else { b }) + overlap * overlap * rounding / 4.0
}

// Spreads the distances out from the blocks that are 0, in one sweep forward and one back.
fn measure_clearance(edit grid: Grid) {
  for y in 0..grid.rows {
    for x in 0..grid.columns {
      for z in 0..grid.slices { relax(edit grid, x, y, z, from: -1) }
    }
  }

  for y in reverse 0..grid.rows {
    for x in reverse 0..grid.columns {
      for z in reverse 0..grid.slices { relax(edit grid, x, y, z, from: 1) }
    }
  }
}

inline fn relax(edit grid: Grid, x: Int, y: Int, z: Int, from: Int) {
  beside = grid.get((x + from).clamp(0, grid.columns - 1), y, z)
  above = grid.get(x, (y + from).clamp(0, grid.rows - 1), z)
  behind = grid.get(x, y, (z + from).clamp(0, grid.slices - 1))
  grid.set(x, y, z, min(grid.get(x, y, z), min(beside, min(above, behind)) + 1.0))
}

// How far a ray can go from here, in any direction, without meeting a cloud.
pub inline fn Volume.clear_run(self, place: Vec3) -> F32 {
  @clearance.nearest(place / block) * block * 0.6
}

test "a billow fills its own place, once it has formed" {
  billow = Billow { shape: :heap, x: 0, height: 2000, z: 0, radius: 400, rise: 400, time: 100 }
  grown = Volume([billow], base: 1000, age: 100 + swelling_time)
  (inside, below) = (grown.place_of(vec3(300, 2000, 0)), grown.place_of(vec3(0, 1100, 0)))
  expect (grown.depth.sample(inside) * grown.cell).is_near(100.0, 2.0)
  expect grown.clear_run(inside) == 0.0
  expect 250.0 < grown.clear_run(below) * grown.cell < 500.0
  expect Volume([billow], base: 1000, age: 100).depth.sample(inside) < 0.0
}
