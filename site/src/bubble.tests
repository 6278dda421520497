import ./presets { Preset }
import ./testing/skies { evenly_humid }

const sealed_bubble = Bubble { radius: 500, warmth: 200, mixing: 0 }
const stormy = Preset.thunderhead.air()

test "a bubble cools by 9.8 degrees a kilometer until it condenses, and then more slowly" {
  trail = fly(sealed_bubble, stormy).trail
  expect (trail[0].height, trail[0].temperature) == (0, 3200)
  expect (trail[10].height, trail[10].temperature) == (1000, 2220)

  // The condensation height is 1,252 m.
  expect trail[12].temperature - trail[13].temperature == 98
  expect 35 <= trail[13].temperature - trail[14].temperature <= 45
}

test "a cloud cools at the rates that textbooks give" {
  (temperature, height, published) = each((2000, 0, 43), (0, 0, 65), (-2000, 5500, 78))
  reading = Reading { time: 0, x: 0, height, temperature, speed: 0 }
  expect (moist_cooling(reading) - published).abs() <= 2
}

test "a bubble overshoots, and settles where it was last as warm as the air, from 16 km too" {
  tropical =
    evenly_humid(Air { ..stormy, temperatures: [32, 17, 6, -5, -18, -33, -50, -66, -78] }, 78)
  sample = each(stormy, tropical)
  flight = fly(Bubble { ..sealed_bubble, mixing: 8 }, sample)
  expect (flight.peak().height == ceiling and flight.peak().speed > 0) == (sample == tropical)
  :stalled(settles_at) = flight.ending else panic("it should stall")
  expect flight.peak().height > settles_at + 500
  for reading in flight.trail {
    is_cooler = reading.temperature < sample.temperature_at(reading.height)
    if reading.height >= settles_at { expect is_cooler == (reading.height > settles_at) }
  }
}

test "a bubble that stays warmer than the air never stalls" {
  flight =
    fly(sealed_bubble, Air { ..stormy, temperatures: [30, 10, -5, -20, -35, -50, -65, -80, -95] })
  expect flight.ending == :escaped
  expect flight.peak().height == ceiling
}

test "a bubble that mixes more stops lower" {
  peaks = [8, 30, 90].map(mixing => fly(Bubble { ..sealed_bubble, mixing }, stormy).peak().height)
  expect peaks[0] > peaks[1] > peaks[2]
}

test "a bubble drifts with the wind" {
  wind = each(-60, 0, 60)
  expect fly(sealed_bubble, Air { ..stormy, winds: [wind; 9] }).peak().x.sign() == wind.sign()
}

test "dry air chills a bubble only once it gets there" {
  bubble = Bubble { ..sealed_bubble, mixing: 20 }
  var parched = stormy
  parched.set_humidity(3, 10)
  (usual, chilled) = (fly(bubble, stormy).trail, fly(bubble, parched).trail)
  expect chilled[..=41] == usual[..=41]
  expect chilled[60].temperature < usual[60].temperature - 40
}
