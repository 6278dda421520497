// A box of numbers, which can be read smoothly between its cells.
import shading { Vec3, floor, mix, saturate, vec3 }

pub type Grid {
  pub readonly columns: Int,
  pub readonly rows: Int,
  pub readonly slices: Int,
  far_corner: Vec3,
  strides: Vec3,
  cells: List<F32>,
}

pub fn Grid.new(columns: Int, rows: Int, slices: Int, value: F32) -> Grid {
  require columns >= 2 and rows >= 2 and slices >= 2

  // An F32 has to hold each position exactly.
  require columns * rows <= (1 << 24) / slices

  Grid {
    columns,
    rows,
    slices,
    far_corner: vec3(F32(columns), F32(rows), F32(slices)) - 1.0,
    strides: vec3(F32(slices), F32(columns * slices), 1),
    cells: List.filled(columns * rows * slices, value),
  }
}

// Rays mostly run along z, so those cells lie side by side.
inline fn Grid.position(self, x: Int, y: Int, z: Int) -> Int {
  (y *% @columns +% x) *% @slices +% z
}

pub inline fn Grid.get(self, x: Int, y: Int, z: Int) -> F32 { @cells[@position(x, y, z)] }

pub inline fn Grid.set(edit self, x: Int, y: Int, z: Int, value: F32) {
  @cells[@position(x, y, z)] = value
}

// Gives a new value to each cell within `reach` of a point, from its offset and its old value.
pub fn Grid.change_around(edit self, center: Vec3, reach: Vec3, change: fn(Vec3, F32) -> F32) {
  (low, high) = ((center - reach).map(F32.ceil), center + reach + 1.0)
  for y in low.y.to_int_clamped(0, @rows)..high.y.to_int_clamped(0, @rows) {
    for x in low.x.to_int_clamped(0, @columns)..high.x.to_int_clamped(0, @columns) {
      for z in low.z.to_int_clamped(0, @slices)..high.z.to_int_clamped(0, @slices) {
        @set(x, y, z, change(vec3(F32(x), F32(y), F32(z)) - center, @get(x, y, z)))
      }
    }
  }
}

// A grid of the same size, with each value worked out from its place and its value in this one.
pub fn Grid.mapped(self, change: fn(Vec3, F32) -> F32) -> Grid {
  var changed = copy self
  changed.change_around(Vec3.zero(), @far_corner, change)
  changed
}

pub inline fn Grid.holds(self, point: Vec3) -> Bool {
  0.0 <= point.x <= @far_corner.x
    and 0.0 <= point.y <= @far_corner.y
    and 0.0 <= point.z <= @far_corner.z
}

// How far along a ray it enters the grid and leaves it, or none if it misses.
pub fn Grid.crossing(self, from: Vec3, direction: Vec3) -> (F32, F32)? {
  (low, high) = ((Vec3.zero() - from) / direction, (@far_corner - from) / direction)
  (near, far) = (low.min(high), low.max(high))
  entry = max(max(near.x, near.y), max(near.z, 0.0))
  exit = min(min(far.x, far.y), far.z)
  if entry < exit { (entry, exit) } else { none }
}

pub inline fn Grid.nearest(self, point: Vec3) -> F32 {
  @cells[@position_of((@inside(point) + 0.5).map(floor))]
}

// Blends the eight cells around a point. Most of a picture's time is spent here.
pub inline fn Grid.sample(self, point: Vec3) -> F32 {
  inside = @inside(point)
  corner = inside.map(floor)
  past = inside - corner
  first = @position_of(corner)
  mix(@on_row(first, past), @on_row(first +% @columns *% @slices, past), past.y)
}

inline fn Grid.on_row(self, left: Int, past: Vec3) -> F32 {
  right = left +% @slices
  mix(
    mix(@cells[left], @cells[left +% 1], past.z),
    mix(@cells[right], @cells[right +% 1], past.z),
    past.x,
  )
}

// The nearest point that has a cell on each side of it.
inline fn Grid.inside(self, point: Vec3) -> Vec3 {
  point.max(Vec3.zero()).min(@far_corner * 0.999999)
}

// Turning a float into an Int is slow in Wasm, so this does it once and not for each axis.
inline fn Grid.position_of(self, corner: Vec3) -> Int { corner.dot(@strides).to_int_clamped() }

test "a sample blends its neighbors, and stops at the edge" {
  var grid = Grid(2, 3, 4, 0.0)
  grid.set(1, 2, 3, 8.0)
  expect grid.sample(vec3(0.5, 1.5, 2.5)) == 1.0
  expect grid.sample(vec3(1, 1.25, 3)).is_near(2.0, 0.0001)
  expect grid.sample(vec3(9, 9, 9)).is_near(8.0, 0.0001)
}
