// A box of numbers, which can be read smoothly between its cells.
import shading { Vec3, mix, saturate, vec3 }

pub type Grid {
  pub readonly columns: Int,
  pub readonly rows: Int,
  pub readonly layers: Int,
  cells: List<F32>,
}

pub fn Grid.new(columns: Int, rows: Int, layers: Int, value: F32) -> Grid {
  require columns >= 2 and rows >= 2 and layers >= 2

  Grid { columns, rows, layers, cells: List.filled(columns * rows * layers, value) }
}

// Rays mostly run along z, so those cells lie side by side.
inline fn Grid.position(self, x: Int, y: Int, z: Int) -> Int {
  (y *% @columns +% x) *% @layers +% z
}

pub inline fn Grid.get(self, x: Int, y: Int, z: Int) -> F32 { @cells[@position(x, y, z)] }

pub inline fn Grid.set(edit self, x: Int, y: Int, z: Int, value: F32) {
  @cells[@position(x, y, z)] = value
}

// Gives a new value to each cell within `reach` of a point, from its offset and its old value.
pub fn Grid.change_around(edit self, center: Vec3, reach: Vec3, change: fn(Vec3, F32) -> F32) {
  (low, high) = ((center - reach).map(F32.ceil), center + reach + 1.0)
  for y in low.y.to_int_clamped(0, @rows)..high.y.to_int_clamped(0, @rows) {
    for x in low.x.to_int_clamped(0, @columns)..high.x.to_int_clamped(0, @columns) {
      for z in low.z.to_int_clamped(0, @layers)..high.z.to_int_clamped(0, @layers) {
        @set(x, y, z, change(vec3(F32(x), F32(y), F32(z)) - center, @get(x, y, z)))
      }
    }
  }
}

// A grid of the same size, with each value worked out from its place and its value in this one.
pub fn Grid.mapped(self, change: fn(Vec3, F32) -> F32) -> Grid {
  var changed = copy self
  changed.change_around(Vec3.zero(), @far_corner(), change)
  changed
}

pub inline fn Grid.far_corner(self) -> Vec3 { vec3(F32(@columns), F32(@rows), F32(@layers)) - 1.0 }

pub inline fn Grid.holds(self, point: Vec3) -> Bool {
  0.0 <= point.x <= F32(@columns - 1)
    and 0.0 <= point.y <= F32(@rows - 1)
    and 0.0 <= point.z <= F32(@layers - 1)
}

// How far along a ray it enters the grid and leaves it, or none if it misses.
pub fn Grid.crossing(self, from: Vec3, direction: Vec3) -> (F32, F32)? {
  (low, high) = ((Vec3.zero() - from) / direction, (@far_corner() - from) / direction)
  (near, far) = (low.min(high), low.max(high))
  entry = max(max(near.x, near.y), max(near.z, 0.0))
  exit = min(min(far.x, far.y), far.z)
  if entry < exit { (entry, exit) } else { none }
}

pub inline fn Grid.nearest(self, point: Vec3) -> F32 {
  middle = point + 0.5
  @get(
    middle.x.to_int_clamped(0, @columns - 1),
    middle.y.to_int_clamped(0, @rows - 1),
    middle.z.to_int_clamped(0, @layers - 1),
  )
}

// Blends the eight cells around a point. A point outside the grid reads as the nearest one inside.
pub inline fn Grid.sample(self, point: Vec3) -> F32 {
  (x, right) = split(point.x, @columns)
  (y, up) = split(point.y, @rows)
  (z, away) = split(point.z, @layers)
  lower = mix(@between(x, y, z, away), @between(x + 1, y, z, away), right)
  upper = mix(@between(x, y + 1, z, away), @between(x + 1, y + 1, z, away), right)
  mix(lower, upper, up)
}

inline fn Grid.between(self, x: Int, y: Int, z: Int, away: F32) -> F32 {
  mix(@get(x, y, z), @get(x, y, z + 1), away)
}

// The cell before a coordinate, and how far it is from there to the next.
inline fn split(coordinate: F32, size: Int) -> (Int, F32) {
  cell = coordinate.to_int_clamped(0, size - 2)
  (cell, saturate(coordinate - F32(cell)))
}

test "a sample blends its neighbors, and stops at the edge" {
  var grid = Grid(2, 3, 4, 0.0)
  grid.set(1, 2, 3, 8.0)
  expect grid.sample(vec3(0.5, 1.5, 2.5)) == 1.0
  expect grid.sample(vec3(1, 1.25, 3)) == 2.0
  expect grid.sample(vec3(9, 9, 9)) == 8.0
}
