import ../cloud { grow }
import ../presets { Preset }

const camera = Camera { width: 1000, height: 1000, x: 0.0, distance: 20_000.0, scale: 0.05 }

test "what's twice as far away is half the size" {
  expect camera.project(2000, 10_000, 0) == (600.0, 290.0)
  expect camera.project(2000, 10_000, 20_000) == (550.0, 540.0)
}

test "a point's ray passes through it" {
  ray = camera.ray(600.0, 290.0)
  point = camera.eye() + ray * (20_000.0 / ray.z)
  expect (point - vec3(2000, 10_000, 0)).length() < 1.0
}

test "the anvil is in the picture, on a wide screen or a tall one" {
  grown = grow(each(Preset.all).air(), 1)
  (width, height) = each((1600, 700), (390, 450))
  framed = Camera.framing(grown, width, height)
  for billow in grown.billows().filter(it => it.shape == :sheet) {
    (x, y) = framed.project(billow.x, billow.height, billow.z)
    expect 0.0 < x < F64(width) and 0.0 < y < framed.horizon()
  }
}
