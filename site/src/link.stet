// Writes a sky as a short code for a link, and reads one back.
import ./air { Air, Humidity, level_count }
import ./daylight { TimeOfDay }
import ./scene { Weather }
import ./thermals { Seed }

// The time, the seed and the humidity, then the temperatures, then the winds.
pub fn code_of(weather: Weather, time: TimeOfDay) -> Text {
  var numbers: List<Int> = [time, weather.seed, weather.air.humidity]
  for degrees in weather.air.temperatures { numbers.push(degrees) }
  for wind in weather.air.winds { numbers.push(wind) }

  numbers.map(number => "{number}").join("_")
}

// Refuses a code that's damaged, or that has a setting which is off the chart.
pub fn read_code(code: Str) -> (Weather, TimeOfDay)? {
  numbers = code.split('_').list().filter_map(part => part.to_int())
  if numbers.size != 3 + 2 * level_count { return none }
  var ordered = Air {
    temperatures: [0; level_count],
    winds: [0; level_count],
    humidity: try Humidity.of(numbers[2]),
  }

  for level in 0..level_count {
    ordered.set_temperature(level, numbers[3 + level])
    ordered.set_wind(level, numbers[3 + level_count + level])
  }

  weather = Weather { air: ordered, seed: try Seed.of(numbers[1]) }
  time = try TimeOfDay.of(numbers[0])
  if code_of(weather, time) == code { (weather, time) } else { none }
}
