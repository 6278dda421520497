import ./presets { Preset }

test "between two levels, the air changes in a straight line" {
  stormy = Preset.thunderhead.air()
  expect stormy.temperature_at(0) == 3000
  expect stormy.temperature_at(500) == 2600
  expect stormy.temperature_at(5000) == -550
  expect stormy.temperature_at(ceiling) == -5000
  expect stormy.wind_at(1000) == -5
  expect stormy.wind_at(ceiling) == 25
}

test "dew points agree with published tables" {
  (degrees, humidity, published) = each((30, 50, 1840), (20, 80, 1640), (10, 40, -300))
  var sample = Preset.puffs.air()
  sample.set_temperature(0, degrees)
  sample.ground_humidity = humidity
  expect (sample.dew_point() - published).abs() <= 10
}

test "air at 30 degrees and 55% has a dew point of 19.98, and condenses at 1,252 m" {
  expect Preset.thunderhead.air().dew_point() == 1998
  expect Preset.thunderhead.air().condensation_height() == 1252
}

// Bolton's formula (1980) finds the temperature at which air condenses without using a dew point.
fn height_by_bolton(degrees: Int, humidity: Int) -> F64 {
  kelvin = F64(degrees) + 273.15
  condensing = 55.0 + 1.0 / (1.0 / (kelvin - 55.0) - (F64(humidity) / 100.0).ln() / 2840.0)
  (kelvin - condensing) / 0.0098
}

// Espy's rule is an approximation, which is at its worst in very dry frost.
test "every condensation height that can be ordered is close to Bolton's" {
  for degrees in coldest(0)..=warmest(0) {
    for humidity in 10..=90 {
      sample = Air {
        ..Preset.trades.air(),
        temperatures: [degrees; level_count],
        ground_humidity: humidity,
      }

      ratio = F64(sample.condensation_height()) / height_by_bolton(degrees, humidity)
      expect ratio.is_near(1.0, if degrees >= 5 and humidity >= 30 { 0.035 } else { 0.065 })
    }
  }
}

test "moister air condenses lower, but always above the ground" (sample: Air) {
  moistest = Air { ..sample, ground_humidity: 90 }
  expect 0 < moistest.condensation_height() <= sample.condensation_height()
}

test "a setting stops at the end of its range" {
  var sample = Preset.puffs.air()
  sample.set_temperature(0, 99)
  sample.set_temperature(2, -99)
  sample.set_wind(3, -500)
  expect (sample.temperatures[0], sample.temperatures[2], sample.winds[3]) == (45, -35, -120)
}

test "humidity runs from 10 to 90 at the ground, and to 100 aloft" {
  var sample = Preset.puffs.air()
  for level, percent in [101, 101, 9] { sample.set_humidity(level, percent) }
  expect sample.ground_humidity == 90
    and sample.humidities_aloft == [100, 10, 52, 52, 52, 52, 52, 52]
  expect [0, 100, 3000, ceiling].map(it => sample.humidity_at(it)) == [9000, 9050, 5500, 5200]
}

test "the humidities aloft don't move the condensation height" (sample: Air, other: Air) {
  changed = Air { ..sample, humidities_aloft: other.humidities_aloft }
  expect changed.condensation_height() == sample.condensation_height()
}
