import ./presets { Preset }

test "between two levels, the air changes in a straight line" {
  stormy = Preset.thunderhead.air()
  expect stormy.temperature_at(0) == 3000
  expect stormy.temperature_at(500) == 2600
  expect stormy.temperature_at(5000) == -550
  expect stormy.temperature_at(ceiling) == -5000
  expect stormy.wind_at(1000) == -5
  expect stormy.wind_at(ceiling) == 25
}

test "dew points agree with published tables" {
  (degrees, humidity, published) = each((30, 50, 1840), (20, 80, 1640), (10, 40, -300))
  var sample = Preset.puffs.air()
  sample.set_temperature(0, degrees)
  sample.humidity = humidity
  expect (sample.dew_point() - published).abs() <= 10
}

test "air at 30 degrees and 55% has a dew point of 19.98, and condenses at 1,252 m" {
  expect Preset.thunderhead.air().dew_point() == 1998
  expect Preset.thunderhead.air().condensation_height() == 1252
}

test "moister air condenses lower, but always above the ground" (sample: Air) {
  moistest = Air { ..sample, humidity: 90 }
  expect 0 < moistest.condensation_height() <= sample.condensation_height()
}

test "a setting stops at the end of its range" {
  var sample = Preset.puffs.air()
  sample.set_temperature(0, 99)
  sample.set_temperature(2, -99)
  sample.set_wind(3, -500)
  expect (sample.temperatures[0], sample.temperatures[2], sample.winds[3]) == (45, -35, -120)
}
