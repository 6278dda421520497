import ./presets { Preset }

const stormy = Preset.thunderhead.air()

fn after_stroke(path: [(F64, F64)]) -> Air {
  var sample = stormy
  var stroke = Stroke(Point { x: path[0].0, y: path[0].1 })
  for (x, y) in path { stroke.extend(Point { x, y }, edit sample) }

  sample
}

test "pressing a point where it's drawn changes nothing" {
  point = each(Curve.all).point_at(stormy, each(0..level_count))
  expect after_stroke([(point.x, point.y)]) == stormy
}

test "a wobbly drag moves just the one point" {
  dragged = after_stroke([(165.0, 266.0), (190.0, 240.0), (216.0, 295.0)])
  expect dragged == Air { ..stormy, temperatures: [30, 14, 15, -12, -26, -41, -48, -48, -50] }
}

test "a drag that strays over the other curve stays with its own, at its limit" {
  dragged = after_stroke([(165.0, 266.0), (340.0, 266.0)])
  expect dragged.temperatures[2] == 25 and dragged.winds == stormy.winds
}

test "a sweep sets each level that it passes, however quickly" {
  swept = after_stroke([(311.0, 344.0), (314.5, 324.5), (339.0, 188.0), (339.0, 180.0)])
  expect swept.winds == [0, 20, 40, 60, 80, 45, 55, 40, 25]
}
