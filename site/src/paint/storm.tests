import ../cloud { grow }
import ../presets { Preset }
import ../report { Report }

fn is_under_cloud(column: F64, camera: Camera, grown: Cloud) -> Bool {
  grown.plumes.any(plume => plume.billows.any(billow => {
    middle = camera.project(billow.x, billow.height, billow.z).0
    billow.height - billow.rise <= grown.base
      and (column - middle).abs() <= F64(billow.radius) * camera.scale_at(billow.z)
  }))
}

test "rain and lightning come from the cloud's base, however few bubbles get through to it" {
  set_time_limit(2m)
  var dice = random.new(1)
  var storms = 0
  for seed in 0..60 {
    var sample = Preset.thunderhead.air()
    sample.ground_humidity = dice.between(42, 55)
    sample.humidities_aloft =
      [if seed < 40 { sample.ground_humidity } else { dice.between(10, 100) }; 8]
    sample.set_temperature(1, dice.between(14, 17))
    sample.winds = [dice.between(-120, 120); 9]
    grown = grow(sample, seed)
    if not Report.of(grown).is_storm() { continue }
    storms += 1
    camera = Camera.framing(grown, 900, 700)
    for _ in 0..50 {
      expect is_under_cloud(under_storm(camera, grown, edit dice), camera, grown)
    }
  }

  expect storms >= 15
}
