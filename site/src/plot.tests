import ./presets { Preset }

const stormy = Preset.thunderhead.air()

fn after_stroke(path: [(F64, F64)]) -> Air {
  var sample = stormy
  var stroke = Stroke(Point { x: path[0].0, y: path[0].1 })
  for (x, y) in path { stroke.extend(Point { x, y }, edit sample) }

  sample
}

test "pressing a point where it's drawn changes nothing" {
  point = each(Curve.all).point_at(stormy, each(0..level_count))
  expect after_stroke([(point.x, point.y)]) == stormy
}

test "a wobbly drag moves just the one point" {
  dragged = after_stroke([(165.0, 266.0), (190.0, 240.0), (216.0, 295.0)])
  expect dragged == Air { ..stormy, temperatures: [30, 14, 15, -12, -26, -41, -48, -48, -50] }
}

test "a drag that strays over the other curve stays with its own, at its limit" {
  dragged = after_stroke([(165.0, 266.0), (340.0, 266.0)])
  expect dragged.temperatures[2] == 25 and dragged.winds == stormy.winds
}

test "a sweep sets each level that it passes, however quickly" {
  swept = after_stroke([(311.0, 344.0), (314.5, 324.5), (339.0, 188.0), (339.0, 180.0)])
  expect swept.winds == [0, 20, 40, 60, 80, 45, 55, 40, 25]
}

// However a stroke wanders at first, the curve ends up where its sweep crossed each level.
test "a sweep draws the same curve, wherever near its first point the pointer went down" {
  (x, pressed_x) = each((216.0, 165.0), (90.0, 200.0), (150.0, 151.0), (339.0, 290.0))
  level = each(2..=6)
  up = each(1.0, -1.0)
  y = y_of(level * level_spacing)

  // The pointer sets off on its sweep from just short of the level, or from just past it.
  pressed = (pressed_x, y + each(-4.0, 0.0, 4.0))
  corner = (x, y + each(-5.0, 0.0, 5.0))
  midway = (x, y - up * 20.0)
  end = (x, y - up * 80.0)
  expect after_stroke([pressed, corner, midway, end]) == after_stroke([(x, y), end])
}

test "a slanting sweep draws the same curve upward as downward" {
  low = (each(60.0, 150.0, 240.0), 320.0)
  high = (each(70.0, 230.0), 135.0)
  expect after_stroke([low, high]) == after_stroke([high, low])
}
