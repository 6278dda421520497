// The pattern of creases that turns a smooth billow into a cauliflower. It's cellular noise, worked
// out once for a tile that repeats.
import random
import shading { Vec3, fract, vec3 }
import ./grid { Grid }

const lumps_across = 6
const cells_in_a_lump = 10
const tile = lumps_across * cells_in_a_lump

pub type Creases { grid: Grid }

pub fn Creases.new() -> Creases {
  // The last cell along each side repeats the first, so that the tiles meet without a seam.
  var grid = Grid(tile + 1, tile + 1, tile + 1, 1.0)
  var dice = random.new(3)
  offsets = List.filled_by(lumps_across.pow(3), _ => {
    vec3(F32(dice.float()), F32(dice.float()), F32(dice.float()))
  })

  for x in -1..=lumps_across {
    for y in -1..=lumps_across {
      for z in -1..=lumps_across {
        offset = offsets[(wrapped(x) * lumps_across + wrapped(y)) * lumps_across + wrapped(z)]
        add_lump(edit grid, (vec3(F32(x), F32(y), F32(z)) + offset) * F32(cells_in_a_lump))
      }
    }
  }

  Creases { grid }
}

fn wrapped(lump: Int) -> Int { lump.floor_mod(lumps_across) }

fn add_lump(edit grid: Grid, center: Vec3) {
  reach = F32(cells_in_a_lump)
  grid.change_around(center, vec3(reach, reach, reach), (offset, crease) => {
    min(crease, (offset / reach).length_squared())
  })
}

// Goes from 0 in the middle of a lump to 1 in the deepest crease. The lumps are about 1 apart.
pub inline fn Creases.at(self, point: Vec3) -> F32 {
  @grid.sample((point / F32(lumps_across)).map(fract) * F32(tile))
}

test "the tiles meet without a seam" {
  creases = Creases()
  along = F32(each(0..12)) / 2.0
  expect creases.at(vec3(-0.001, along, 1.3)).is_near(creases.at(vec3(0.001, along, 1.3)), 0.01)
}
