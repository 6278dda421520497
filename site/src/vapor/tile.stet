// A square of numbers that repeats for ever, and can be read smoothly between its cells.
import random
import shading { Vec2, floor, fract, mix, smoothstep, vec2 }

pub const tile_side = 512

pub type Tile { cells: List<F32> }

pub fn Tile.new(value: F32) -> Tile { Tile { cells: List.filled(tile_side * tile_side, value) } }

inline fn position(x: Int, y: Int) -> Int {
  (y & (tile_side - 1)) * tile_side + (x & (tile_side - 1))
}

// Gives a new value to each cell within `reach` cells of a place, from its offset and its old
// value.
pub fn Tile.change_around(edit self, center: Vec2, reach: F32, change: fn(Vec2, F32) -> F32) {
  (low, high) = ((center - reach).map(F32.ceil), (center + reach).map(floor))
  for y in low.y.to_int_clamped()..=high.y.to_int_clamped() {
    for x in low.x.to_int_clamped()..=high.x.to_int_clamped() {
      at = position(x, y)
      @cells[at] = change(vec2(F32(x), F32(y)) - center, @cells[at])
    }
  }
}

// Gives a new value to every cell, from its point and its old value.
pub fn Tile.change_all(edit self, change: fn(Vec2, F32) -> F32) {
  for at in 0..@cells.size {
    point = vec2(F32(at % tile_side), F32(at / tile_side)) / F32(tile_side)
    @cells[at] = change(point, @cells[at])
  }
}

// The tile repeats each time that the point moves by 1.
pub inline fn Tile.at(self, point: Vec2) -> F32 {
  place = point.map(fract) * F32(tile_side)
  corner = place.map(floor)
  past = place - corner

  // Turning a float into an Int is slow in Wasm, so this does both axes at once.
  both = (corner.y * F32(2 * tile_side) + corner.x).to_int_clamped(0, 4 * tile_side * tile_side)
  (x, y) = (both % (2 * tile_side), both / (2 * tile_side))
  mix(
    mix(@cells[position(x, y)], @cells[position(x + 1, y)], past.x),
    mix(@cells[position(x, y + 1)], @cells[position(x + 1, y + 1)], past.x),
    past.y,
  )
}

// Soft blotches from about -1 to 1. The largest are an eighth of the tile, and carry finer ones.
pub fn Tile.blotched() -> Tile {
  var tile = Tile(0.0), dice = random.new(8)
  var spacing = tile_side / 8, strength: F32 = 0.8
  while spacing >= 4 {
    for y in 0..tile_side by spacing {
      for x in 0..tile_side by spacing {
        peak = strength * F32(dice.float() * 2.0 - 1.0)
        reach = F32(spacing)
        tile.change_around(vec2(F32(x), F32(y)) + reach * 0.4, reach, (offset, value) => {
          value + peak * smoothstep(reach, 0, offset.x.abs()) * smoothstep(reach, 0, offset.y.abs())
        })
      }
    }

    spacing /= 2
    strength *= 0.52
  }

  tile
}

test "a tile blends its cells, and meets itself without a seam" {
  var tile = Tile(0.0)
  tile.change_around(vec2(0, 0), 0.5, (_, _) => 8.0)
  expect tile.at(vec2(3, -2)) == 8.0
  expect tile.at(vec2(each(-0.5, 0.5), each(-0.5, 0.5)) / F32(tile_side)) == 2.0
}
