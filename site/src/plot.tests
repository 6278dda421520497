import ./presets { Preset }
import ./testing/dots { dot_at, humidity_dot, shifted, temperature_dot, wind_dot }

const stormy = Preset.thunderhead.air()

fn after_stroke(path: [Point]) -> Air {
  var sample = stormy
  var stroke = Stroke(path[0], sample)
  for point in path { stroke.extend(point, edit sample) }

  sample
}

test "pressing a point where it's drawn changes nothing" {
  point = each(Curve.all).point_at(stormy, each(0..level_count))
  expect after_stroke([point]) == stormy
}

test "a wobbly drag moves just the one point" {
  dragged = after_stroke([
    temperature_dot(1, km: 4),
    shifted(temperature_dot(8, km: 4), down: -26.0),
    shifted(temperature_dot(15, km: 4), down: 29.0),
  ])
  expect dragged == Air { ..stormy, temperatures: [30, 14, 15, -12, -26, -41, -48, -48, -50] }
}

test "a drag that strays over the other curves stays with its own, at its limit" {
  dragged = after_stroke([temperature_dot(1, km: 4), wind_dot(-20, km: 4)])
  expect dragged.temperatures[2] == 25 and dragged.winds == stormy.winds
  expect dragged.humidities_aloft == stormy.humidities_aloft
}

test "a sweep sets each level that it passes, however quickly" {
  top = wind_dot(80, km: 8)
  swept = after_stroke([wind_dot(0, km: 0), wind_dot(10, km: 1), top, shifted(top, down: -8.0)])
  expect swept.winds == [0, 20, 40, 60, 80, 45, 55, 40, 25]
}

// However a stroke wanders at first, the curve ends up where its sweep crossed each level.
test "a sweep draws the same curve, wherever near its first point the pointer went down" {
  (x, pressed_x) =
    each((158.0, 118.0), (60.0, 146.0), (107.0, 108.0), (296.0, 210.0), (365.0, 330.0))
  level = each(2..=6)
  up = each(1.0, -1.0)
  start = dot_at(x, km: 2 * level)

  // The pointer sets off on its sweep from just short of the level, or from just past it.
  pressed = shifted(Point { ..start, x: pressed_x }, down: each(-4.0, 0.0, 4.0))
  corner = shifted(start, down: each(-5.0, 0.0, 5.0))
  midway = shifted(start, down: -up * 20.0)
  end = shifted(start, down: -up * 80.0)
  expect after_stroke([pressed, corner, midway, end]) == after_stroke([start, end])
}

test "a slanting sweep draws the same curve upward as downward" {
  low = shifted(dot_at(each(37.0, 107.0, 177.0), km: 2), down: 15.0)
  high = shifted(dot_at(each(44.0, 169.0), km: 10), down: -14.0)
  expect after_stroke([low, high]) == after_stroke([high, low])
}

test "a sweep up the humidity's right edge stops at 90 on the ground, and at 100 aloft" {
  (foot, head) = (humidity_dot(100, km: 0), humidity_dot(100, km: 4))
  swept = after_stroke([shifted(foot, right: 2.0), shifted(head, right: 2.0, down: -6.0)])
  expect swept
    == Air { ..stormy, ground_humidity: 90, humidities_aloft: [100, 100, 55, 55, 55, 55, 55, 55] }
}

test "a point at the edge of its column is picked up from anywhere in its halo" {
  (curve, value) =
    each((Curve.temperature, 99), (Curve.humidity, 10), (Curve.humidity, 100), (Curve.wind, -120))
  var sample = stormy
  curve.set(edit sample, 3, value)
  point = curve.point_at(sample, 3)
  expect curve_under(Point { ..point, x: point.x + each(-12.0, 12.0) }, sample) == curve
}
