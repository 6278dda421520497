import ../cloud { grow }
import ../presets { Preset }

const camera = Camera { width: 1000, height: 1000, x: 0.0, distance: 20_000.0, scale: 0.05 }

test "what's twice as far away is half the size" {
  expect camera.project(2000, 10_000, 0) == (600.0, 290.0)
  expect camera.project(2000, 10_000, 20_000) == (550.0, 540.0)
}

test "a point's ray passes through it" {
  ray = camera.ray(600.0, 290.0)
  point = camera.eye() + ray * (20_000.0 / ray.z)
  expect (point - vec3(2000, 10_000, 0)).length() < 1.0
}

test "the anvil is in the picture, on a wide screen or a tall one" {
  grown = grow(each(Preset.all).air(), 1)
  (width, height) = each((1600, 700), (390, 450))
  framed = Camera.framing(grown, width, height)
  for billow in grown.billows().filter(it => it.shape == :slab) {
    (x, y) = framed.project(billow.x, billow.height, billow.z)
    expect 0.0 < x < F64(width) and 0.0 < y < framed.horizon()
  }
}

fn framing_of(preset: Preset) -> Text {
  framed = Camera.framing(grow(preset.air(), 1), 896, 744)
  "{framed.x.to_fixed(0)} {framed.distance.to_fixed(0)} {framed.scale.to_fixed(5)}"
}

// The first six ready-made skies keep their framing.
test framing_of {
  :puffs       => "0 12370 0.11404"
  :towers      => "0 24365 0.05790"
  :lid         => "0 18490 0.07629"
  :thunderhead => "1803 36115 0.03888"
  :gale        => "4527 33667 0.03254"
  :desert      => "0 36605 0.03854"
}
