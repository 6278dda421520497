import ./presets { Preset }

test "the weather changes the billows, and the hour doesn't" {
  var scene = Scene(Weather { air: Preset.thunderhead.air(), seed: 1 }, 900)
  billows = scene.cloud.billows()
  scene.set_time(0)
  expect scene.cloud.billows() == billows
  scene.set_weather(Weather { air: Preset.puffs.air(), seed: 1 })
  expect scene.cloud.billows() != billows
}
