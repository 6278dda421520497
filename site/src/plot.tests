import ./presets { Preset }

const stormy = Preset.thunderhead.air()

fn after_stroke(path: [(F64, F64)]) -> Air {
  var sample = stormy
  var stroke = Stroke(Point { x: path[0].0, y: path[0].1 }, sample)
  for (x, y) in path { stroke.extend(Point { x, y }, edit sample) }

  sample
}

test "pressing a point where it's drawn changes nothing" {
  point = each(Curve.all).point_at(stormy, each(0..level_count))
  expect after_stroke([(point.x, point.y)]) == stormy
}

test "a wobbly drag moves just the one point" {
  dragged = after_stroke([(118.0, 266.0), (138.0, 240.0), (158.0, 295.0)])
  expect dragged == Air { ..stormy, temperatures: [30, 14, 15, -12, -26, -41, -48, -48, -50] }
}

test "a drag that strays over the other curves stays with its own, at its limit" {
  dragged = after_stroke([(118.0, 266.0), (340.0, 266.0)])
  expect dragged.temperatures[2] == 25 and dragged.winds == stormy.winds
  expect dragged.humidities_aloft == stormy.humidities_aloft
}

test "a sweep sets each level that it passes, however quickly" {
  swept = after_stroke([(345.0, 344.0), (347.5, 324.5), (365.0, 188.0), (365.0, 180.0)])
  expect swept.winds == [0, 20, 40, 60, 80, 45, 55, 40, 25]
}

// However a stroke wanders at first, the curve ends up where its sweep crossed each level.
test "a sweep draws the same curve, wherever near its first point the pointer went down" {
  (x, pressed_x) =
    each((158.0, 118.0), (60.0, 146.0), (107.0, 108.0), (296.0, 210.0), (365.0, 330.0))
  level = each(2..=6)
  up = each(1.0, -1.0)
  y = y_of(level * level_spacing)

  // The pointer sets off on its sweep from just short of the level, or from just past it.
  pressed = (pressed_x, y + each(-4.0, 0.0, 4.0))
  corner = (x, y + each(-5.0, 0.0, 5.0))
  midway = (x, y - up * 20.0)
  end = (x, y - up * 80.0)
  expect after_stroke([pressed, corner, midway, end]) == after_stroke([(x, y), end])
}

test "a slanting sweep draws the same curve upward as downward" {
  low = (each(37.0, 107.0, 177.0), 320.0)
  high = (each(44.0, 169.0), 135.0)
  expect after_stroke([low, high]) == after_stroke([high, low])
}

test "a sweep up the humidity's right edge stops at 90 on the ground, and at 100 aloft" {
  swept = after_stroke([(304.0, 344.0), (304.0, 260.0)])
  expect swept
    == Air { ..stormy, humidity: 90, humidities_aloft: [100, 100, 55, 55, 55, 55, 55, 55] }
}

test "a point at the edge of its column is picked up from anywhere in its halo" {
  (curve, value) =
    each((Curve.temperature, 99), (Curve.humidity, 10), (Curve.humidity, 100), (Curve.wind, -120))
  var sample = stormy
  curve.set(edit sample, 3, value)
  point = curve.point_at(sample, 3)
  expect curve_under(Point { ..point, x: point.x + each(-12.0, 12.0) }, sample) == curve
}
