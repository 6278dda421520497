import random
import ./cloud { grow }
import ./layers { layers_in }
import ./testing/checksum { Checksum }
import ./testing/skies { air_of, mackerel_sky, stable_evening, tropical_day }

test "any sky on the chart reads back from its code" (given: Weather, time: TimeOfDay) {
  var weather = given
  for level, degrees in given.air.temperatures { weather.air.set_temperature(level, degrees) }
  expect read_code(code_of(weather, time)) == some((weather, time))
}

test "a damaged code is refused" {
  code = "600_3_55_30_14_1_-12_-26_-41_-48_-48_-50_0_0_0_0_0_0_0_0_5"
  expect read_code(code) is not none
  (good, bad) = each(
    (code[..], ""),
    ("600", "1440"),
    ("_3_", "_-3_"),
    ("55", "100"),
    ("_30_", "_-40_"),
    ("0_5", "0"),
    ("0_5", "0_500"),
    ("14", "x"),
  )
  expect read_code(code.replace(good, bad)) is none
}

// A link from before there were humidities aloft.
fn old_code(edit dice: random.Rng) -> Text {
  var numbers: List<Int> = [dice.below(1440), dice.below(10_000), dice.between(10, 90)]
  for usual in [28, 12, 0, -12, -26, -41, -50, -55, -58] {
    numbers.push(usual + dice.between(-8, 8))
  }

  for _ in 0..9 { numbers.push(dice.between(-120, 120)) }

  numbers.map(number => "{number}").join("_")
}

test "old links keep exactly their billows, and have no layer" {
  set_time_limit(2m)
  var dice = random.new(1), checksum = Checksum {}
  for _ in 0..100 {
    (weather, _) = read_code(old_code(edit dice)) else panic("it's a good link")
    expect layers_in(weather.air).is_empty()
    checksum.add_billows(grow(weather.air, weather.seed).billows())
  }

  expect checksum.sum == 353_935_611
}

test "an old link has the ground's humidity at every height" {
  expect air_of(tropical_day).ground_humidity == 75
    and air_of(tropical_day).humidities_aloft == [75; 8]
}

test "a link ends with its humidities from 2 km up" {
  expect air_of(mackerel_sky).humidities_aloft == [40, 60, 96, 36, 93, 63, 20, 20]
}

test "a link has eight humidities aloft, or none" {
  count = each(0..=17)
  expect (read_code(stable_evening + "_20".repeat(count)) is not none) == (count is 0 | 8)
}

fn opens_with_ending(ending: Str) -> Bool {
  read_code("{stable_evening}_40_60_96_36_93_63_20{ending}") is not none
}

test opens_with_ending {
  ""       => false
  "_"      => false
  "_20_20" => false
  "_20_x"  => false
  "_9"     => false
  "_10"    => true
  "_100"   => true
  "_101"   => false
}
