import random
import ./heading { Heading }
import ./presets { Preset }
import ./report { Report }
import ./testing/checksum { Checksum }

test "the weather changes the billows, and the hour doesn't" {
  var scene = Scene(Weather { air: Preset.thunderhead.air(), seed: 1 }, 900)
  billows = scene.cloud.billows()
  scene.set_time(0)
  expect scene.cloud.billows() == billows
  scene.set_weather(Weather { air: Preset.puffs.air(), seed: 1 })
  expect scene.cloud.billows() != billows
}

test "wet skies keep exactly their billows, layers, title and figures" {
  set_time_limit(2m)
  var dice = random.new(1), checksum = Checksum {}, rainy = 0
  for seed in 0..100 {
    var air = Preset.all[dice.below(9)].air()
    for level in 1..9 { air.set_humidity(level, dice.between(70, 130)) }
    scene = Scene(Weather { air, seed }, 720)
    report = Report.of(scene.cloud)
    checksum.add_text("{Heading.of(report, scene.layers).title()} {report.spread.label()}")
    checksum.add([report.base, report.top else 0, report.updraft])
    for it in scene.layers {
      checksum.add([Int(it.genus), it.base, it.top, it.cover, it.wind])
    }

    checksum.add_billows(scene.cloud.billows())
    if scene.layers.any(it => it.genus == :nimbostratus and it.base > report.base) { rainy += 1 }
  }

  expect rainy == 40
  expect checksum.sum == 791_849_244
}
