// One bubble of warm air, and its climb.
import ./air { Air, Height, Temperature, ceiling }

// A climb is worked out this many meters at a time.
const stride = 100

// Clear air cools by 0.98 degrees in a stride.
const dry_cooling = 98

// The energy with which a bubble leaves the ground, in tenths of a joule for each kilogram.
const launch_energy = 500

// Distances are in meters. x runs to the right, and z away from the viewer.
pub data Bubble {
  x: Int = 0,
  z: Int = 0,
  radius: Size,

  // How much warmer it starts than the air at the ground.
  warmth: Temperature,

  // The thousandths of it that are swapped for the air around it in each stride.
  mixing: Int,

  // When it leaves the ground, in seconds.
  release_time: Int = 0,
}

// Where a bubble was at one moment, and how it was doing. Its speed is in meters a second.
pub data Reading { time: Int, x: Int, height: Height, temperature: Temperature, speed: Int }

// A bubble that stalls sinks back to the height where it turned cooler than the air. One that
// escapes is still at least as warm as the air at the ceiling.
pub type Ending = stalled(settles_at: Height) | escaped

pub data Flight { bubble: Bubble, trail: List<Reading>, ending: Ending } where trail.size > 0

pub fn Flight.peak(self) -> Reading { @trail[@trail.size - 1] }

pub spec fn Flight.is_read_at_each_stride(self) -> Bool {
  every i in 0..@trail.size { @trail[i].height == i * stride }
}

// Follows a bubble up. It gains energy while it's warmer than the air around it, loses energy while
// it's cooler, and stalls when it has none left. It also stalls if it's cooler where the air ends.
pub fn fly(bubble: Bubble, air: Air) -> Flight {
  claim result.bubble == bubble and is_start_of(bubble, result.trail[0], air)
  claim result.is_read_at_each_stride()

  // A bubble cools all the way up, and its peak is the last moment of its climb.
  claim every i in 1..result.trail.size { is_stride_after(result.trail[i], result.trail[i - 1]) }

  // Nothing but being cooler than the air stops it, and it never escapes while it's cooler.
  claim if result.ending is :stalled(settles_at) {
    result.peak().temperature < air.temperature_at(result.peak().height)
      and settles_at < result.peak().height
  } else {
    result.peak().height == ceiling and result.peak().temperature >= air.temperature_at(ceiling)
  }

  // It has been cooler than the air ever since it passed the height where it settles.
  claim if result.ending is :stalled(settles_at) { is_cooler_above(settles_at, result.trail, air) }

  base = air.condensation_height()
  var now = launch(bubble, air)
  var trail: List<Reading> = [now]
  var energy = launch_energy
  var last_warm_height: Height = 0
  while now.height + stride <= ceiling {
    invariant trail.last() == now
    invariant every i in 1..trail.size { is_stride_after(trail[i], trail[i - 1]) }

    height = now.height + stride
    around = air.temperature_at(height)
    temperature = now.temperature - cooling(bubble, now, air, is_cloud: now.height >= base)
    energy = energy_after_stride(energy, temperature - around)
    now = Reading { ..drifted(now, air), height, temperature, speed: speed_of(energy) }
    trail.push(now)
    if energy <= 0 or (height == ceiling and temperature < around) {
      return Flight { bubble, trail, ending: :stalled(last_warm_height) }
    }

    if temperature >= around { last_warm_height = height }
  }

  Flight { bubble, trail, ending: :escaped }
}

spec fn is_start_of(bubble: Bubble, reading: Reading, air: Air) -> Bool {
  reading.height == 0
    and reading.time == bubble.release_time
    and reading.temperature == air.temperatures[0] * 100 + bubble.warmth
}

spec fn is_stride_after(later: Reading, earlier: Reading) -> Bool {
  later.height == earlier.height + stride
    and later.time > earlier.time
    and later.temperature < earlier.temperature
}

spec fn is_cooler_above(height: Height, trail: [Reading], air: Air) -> Bool {
  every reading in trail {
    if reading.height > height { reading.temperature < air.temperature_at(reading.height) }
  }
}

fn launch(bubble: Bubble, air: Air) -> Reading {
  Reading {
    time: bubble.release_time,
    x: bubble.x,
    height: 0,
    temperature: air.temperature_at(0) + bubble.warmth,
    speed: speed_of(launch_energy),
  }
}

// Each degree of extra warmth gives 3.6 J/kg in a stride. Drag takes a share, but never all.
fn energy_after_stride(energy: Int, extra_warmth: Temperature) -> Int {
  energy - energy / 25 + extra_warmth * 36 / 100
}

fn speed_of(energy: Int) -> Int { (max(energy, 0) / 5).isqrt() }

// Lets a stride's time pass. A bubble is heavy, so it only takes on about half of the wind's speed.
fn drifted(reading: Reading, air: Air) -> Reading {
  // Without this head start, a bubble that had nearly stalled would hang there for minutes.
  pace = reading.speed + 10
  Reading {
    ..reading,
    time: reading.time + stride.ceil_div(pace),
    x: reading.x + air.wind_at(reading.height) * stride / (7 * pace),
  }
}

// How much a bubble cools in its next stride, as it expands and as outside air is stirred in.
fn cooling(bubble: Bubble, reading: Reading, air: Air, is_cloud: Bool) -> Temperature {
  claim result > 0

  expansion = if is_cloud { moist_cooling(reading) } else { dry_cooling }

  // Outside air also evaporates some of a cloud, which chills it more where that air is drier.
  evaporation = if is_cloud { (11_000 - air.humidity_at(reading.height)) * 8 / 100 } else { 0 }
  extra_warmth = reading.temperature - air.temperature_at(reading.height)
  expansion + max((extra_warmth + evaporation) * bubble.mixing / 1000, 0)
}

// Condensing water gives off heat, so a cloud cools more slowly than clear air does. This is the
// usual formula for the saturated lapse rate.
fn moist_cooling(reading: Reading) -> Temperature {
  celsius = max(F64(reading.temperature) / 100.0, -100.0)
  kelvin = celsius + 273.15
  pressure = 1013.0 * (F64(reading.height) / -7800.0).exp()
  vapor_pressure = 6.11 * (17.625 * celsius / (243.04 + celsius)).exp()
  water = 0.622 * vapor_pressure / pressure
  share = (1.0 + 8710.0 * water / kelvin) / (1.0 + 13_500_000.0 * water / (kelvin * kelvin))
  (F64(dry_cooling) * share).round().to_int_clamped(1, dry_cooling)
}
