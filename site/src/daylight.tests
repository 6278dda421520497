test "the sun peaks at 70 degrees, behind the viewer" {
  noon = Sun.at(12 * 60)
  expect noon.elevation.is_near(70.0, 0.01)
  expect noon.direction.z < 0.0
}

test "the sun rises on the right at 4:49, and sets on the left at 7:11" {
  (sunrise, sunset) = (Sun.at(4 * 60 + 49), Sun.at(19 * 60 + 11))
  expect sunrise.elevation.abs() < 0.2 and sunrise.direction.x > 0.0
  expect sunset.elevation.abs() < 0.2 and sunset.direction.x < 0.0
}

test "at night the light comes from above the horizon" {
  expect Sun.at(0).toward_light().y.is_near(0.5, 0.001)
}

test "times read as on a twelve-hour clock" {
  expect [0, 425, 720, 1439].map(clock_text) == ["12:00 am", "7:05 am", "12:00 pm", "11:59 pm"]
}

test "the lights of a day come in order" {
  var names = List<Str>()
  for time in 0..minutes_in_a_day {
    if names.last() != name_of_light(time) { names.push(name_of_light(time)) }
  }

  expect names.join(", ")
    == "Moonlight, First light, Sunrise, Golden hour, Morning, Midday, "
      + "Afternoon, Golden hour, Sunset, Afterglow, Moonlight"
}
