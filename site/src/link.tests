test "any sky on the chart reads back from its code" (given: Weather, time: TimeOfDay) {
  var weather = given
  for level, degrees in given.air.temperatures { weather.air.set_temperature(level, degrees) }
  expect read_code(code_of(weather, time)) == some((weather, time))
}

test "a damaged code is refused" {
  code = "600_3_55_30_14_1_-12_-26_-41_-48_-48_-50_0_0_0_0_0_0_0_0_5"
  expect read_code(code) is not none
  (good, bad) = each(
    (code[..], ""),
    ("600", "1440"),
    ("_3_", "_-3_"),
    ("55", "100"),
    ("_30_", "_-40_"),
    ("0_5", "0"),
    ("0_5", "0_500"),
    ("14", "x"),
  )
  expect read_code(code.replace(good, bad)) is none
}
