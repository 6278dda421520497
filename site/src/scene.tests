import random
import ./heading { Heading }
import ./presets { Preset }
import ./report { Report, Spread }

test "the weather changes the billows, and the hour doesn't" {
  var scene = Scene(Weather { air: Preset.thunderhead.air(), seed: 1 }, 900)
  billows = scene.cloud.billows()
  scene.set_time(0)
  expect scene.cloud.billows() == billows
  scene.set_weather(Weather { air: Preset.puffs.air(), seed: 1 })
  expect scene.cloud.billows() != billows
}

// The sum was taken when an exact half could be rounded either way.
fn spread_as_summed(spread: Spread) -> Text {
  match spread {
    :flat(width) if width % 100 == 50 => "{(F64(width) / 1000.0).to_fixed(1)} km"
    else => spread.label()
  }
}

// The sum is from before there was scud.
test "wet skies keep exactly their billows, layers, title and figures" {
  set_time_limit(2m)
  var dice = random.new(1), sum = 0, rainy = 0
  for seed in 0..100 {
    var air = Preset.all[dice.below(9)].air()
    for level in 1..9 { air.set_humidity(level, dice.between(70, 130)) }
    scene = Scene(Weather { air, seed }, 720)
    survey = Report.of(scene.cloud)
    title = Heading.of(survey, scene.layers).title()
    spread = spread_as_summed(survey.spread)
    var told = "{title} {survey.base} {survey.top else 0} {spread} {survey.updraft}"
    for it in scene.layers {
      told.add(" {it.genus.name} {it.base} {it.top} {it.cover} {it.wind}")
    }

    for it in scene.cloud.billows() {
      told.add(" {it.shape.name} {it.x} {it.height} {it.z} {it.radius} {it.rise} {it.time}")
    }

    for byte in told.bytes { sum = (sum * 31 + byte) % 1_000_000_007 }
    if scene.layers.any(it => it.genus == :nimbostratus and it.base > survey.base) { rainy += 1 }
  }

  expect rainy == 40 and sum == 353_567_697
}
