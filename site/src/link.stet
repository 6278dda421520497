// Writes a sky as a short code for a link, and reads one back.
import ./air { Air, GroundHumidity, level_count, levels_aloft }
import ./daylight { TimeOfDay }
import ./scene { Weather }
import ./thermals { Seed }

// An old link stops after the winds.
const numbers_in_an_old_link = 3 + 2 * level_count

// The time, the seed and the ground's humidity, then the temperatures, the winds and the humidities
// aloft.
pub fn code_of(weather: Weather, time: TimeOfDay) -> Text {
  var numbers: List<Int> = [time, weather.seed, weather.air.ground_humidity]
  for degrees in weather.air.temperatures { numbers.push(degrees) }
  for wind in weather.air.winds { numbers.push(wind) }
  for percent in weather.air.humidities_aloft { numbers.push(percent) }

  numbers.map(number => "{number}").join("_")
}

// Refuses a code that's damaged, or that has a setting which is off the chart.
pub fn read_code(given: Str) -> (Weather, TimeOfDay)? {
  code = brought_up_to_date(given)
  numbers = code.split('_').list().filter_map(part => part.to_int())
  if numbers.size != numbers_in_an_old_link + levels_aloft { return none }
  var ordered = Air {
    temperatures: [0; level_count],
    winds: [0; level_count],
    ground_humidity: try GroundHumidity.of(numbers[2]),
    humidities_aloft: [air.driest; levels_aloft],
  }

  for level in 0..level_count {
    ordered.set_temperature(level, numbers[3 + level])
    ordered.set_wind(level, numbers[3 + level_count + level])
  }

  for i, percent in numbers[numbers_in_an_old_link..] { ordered.set_humidity(i + 1, percent) }

  weather = Weather { air: ordered, seed: try Seed.of(numbers[1]) }
  time = try TimeOfDay.of(numbers[0])
  if code_of(weather, time) == code { (weather, time) } else { none }
}

// Gives an old link the ground's humidity at every height.
fn brought_up_to_date(code: Str) -> Text {
  parts = code.split('_').list()
  if parts.size != numbers_in_an_old_link { return code }
  code + "_{parts[2]}".repeat(levels_aloft)
}
