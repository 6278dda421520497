import random
import shading
import ../cloud { Shape, grow }
import ../presets { Preset }
import ../scud { scud_in }
import ../testing/renderer { lit_studio, subject_of }

const noon = 12 * 60
const evening = 18 * 60

fn heap_at(x: Int) -> Billow {
  Billow { shape: :heap, x, height: 2000, z: 0, radius: 700, rise: 700, time: 0 }
}

// How red the picture is at a point that's level with the middle of the heaps.
fn red_at(x: Int, billows: [Billow], time: Int) -> Int {
  camera = Camera { width: 100, height: 100, x: 0.0, distance: 20_000.0, scale: 0.02 }
  studio = lit_studio(Subject { billows, base: 1000, stature: 3000, age: 999 }, time)
  (column, row) = camera.project(x, 2000, 0)
  studio.paint(camera, row.to_int_clamped(), 1)[column.to_int_clamped() * 4]
}

test "the evening sun lights a billow's left side" {
  expect red_at(-450, [heap_at(0)], evening) > red_at(450, [heap_at(0)], evening) + 50
}

test "a billow shades the one that's behind it from the sun" {
  // The shield stands between the sun and the spot that's looked at, on the heap's near side.
  toward = shading.vec3(-450, 0, -500) + Sun.at(evening).direction * 1800.0
  shield = Billow {
    ..heap_at(toward.x.to_int_clamped()),
    height: 2000 + toward.y.to_int_clamped(),
    z: toward.z.to_int_clamped(),
  }

  expect red_at(-450, [heap_at(0), shield], evening) < red_at(-450, [heap_at(0)], evening) - 50
}

test "no vapor is left below the base, though the billows reach under it" {
  grown = grow(each(Preset.puffs, Preset.desert).air(), 1)
  billows = grown.billows().filter(it => it.height - it.rise < grown.base - 100)
  expect billows.size > 50
  studio = lit_studio(Subject { ..subject_of(grown, 9999), billows }, noon)
  (offset, is_cloudy) = each((-1, false), (150, true))
  cloudy = billows.count(billow => {
    meters = shading.vec3(F32(billow.x), F32(grown.base + offset), F32(billow.z))
    studio.vapor.density_at(studio.vapor.volume.place_of(meters), 0.0) > 0.0
  })

  expect if is_cloudy { cloudy > billows.size / 2 } else { cloudy == 0 }
}

test "a billow that reaches under the base is painted down to it, and no lower" {
  // From this far away there's next to no perspective, and each row is 10 m.
  camera = Camera { width: 200, height: 400, x: 0.0, distance: 400_000.0, scale: 0.1 }
  billow = Billow { ..heap_at(0), shape: each(Shape.all) }
  studio = lit_studio(Subject { billows: [billow], base: 1800, stature: 3000, age: 999 }, noon)
  pixels = studio.paint(camera, 0, 300)
  lowest = pixels.chunks(4).list().find_last_where(pixel => pixel[3] > 0) else panic("it's clear")

  // The horizon is at row 316, so row 135 covers the heights from 1,800 m to 1,810.
  expect lowest / camera.width == 135
}

test "a heap or a slab shows only after its date, and then swells for 70 seconds" {
  set_time_limit(2m)
  camera = Camera { width: 40, height: 80, x: 0.0, distance: 20_000.0, scale: 0.02 }
  billow = Billow { ..heap_at(0), shape: each(Shape.all), time: 500 }
  areas = [0, 500, 515, 535, 570, 9999].map(age => {
    studio = lit_studio(Subject { billows: [billow], base: 1000, stature: 3000, age }, noon)
    studio.paint(camera, 0, 60).chunks(4).list().count(pixel => pixel[3] > 0)
  })

  expect areas[0] == 0 and areas[1] == 0
  expect 0 < areas[2] < areas[3] < areas[4] and areas[4] == areas[5]
}

test "with no billows, the picture is clear" {
  camera = Camera { width: 20, height: 20, x: 0.0, distance: 9000.0, scale: 0.004 }
  studio = lit_studio(Subject { billows: [], base: 1000, stature: 900, age: 0 }, noon)
  expect studio.paint(camera, 0, 20) == List.filled(20 * 20 * 4, u8(0))
}

test "a billow's shadow falls on the side away from the sun" {
  studio =
    lit_studio(Subject { billows: [heap_at(0)], base: 1000, stature: 3000, age: 999 }, evening)
  toward = Sun.at(evening).direction
  expect shadow_at(studio.vapor, shading.vec3(0, 2000, 0) - toward * (2000.0 / toward.y), toward).a
    > 0.3
  expect shadow_at(studio.vapor, shading.vec3(0, 0, 0), toward).a == 0.0
}

test "air that's scribbled at random can be painted, at any hour and any age" {
  set_time_limit(2m)
  var dice = random.new(each(0..16))
  var scribbled = Preset.thunderhead.air()
  scribbled.ground_humidity = dice.between(10, 90)
  for level in 0..9 {
    scribbled.set_temperature(level, scribbled.temperatures[level] + dice.between(-25, 25))
    scribbled.set_wind(level, dice.between(-150, 150))
    if level > 0 { scribbled.set_humidity(level, dice.between(10, 160)) }
  }

  grown = grow(scribbled, dice.below(100))
  subject = Subject {
    ..subject_of(grown, grown.age_at(dice.float())),
    layers: layers.layers_in(scribbled),
    scud: scud_in(scribbled),
  }

  // With an odd width, the middle rays run exactly along the grid.
  camera = Camera.framing(grown, 31, 25)
  studio = lit_studio(subject, dice.below(1440))
  expect studio.paint(camera, 0, 25).size == 31 * 25 * 4

  // The claim on place_of is about cells in this range.
  expect 1.0 <= studio.vapor.volume.cell <= 1e4
}
