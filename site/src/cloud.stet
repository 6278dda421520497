// Turns the trails of bubbles into billows.
import math { tau }
import random { Rng }
import ./air { Air, Height }
import ./bubble { Bubble, Flight, fly }
import ./thermals { Seed, whole, within }

// A bubble that mixes more than this has too little left to spread, and just evaporates.
const most_mixing_to_spread = 16

const sheets_in_a_spread = 12

// A climbing bubble leaves heaps behind it, and a spreading one leaves sheets.
pub type Shape = heap | sheet

// A ball of cloud, `radius` meters from its center to its side and `rise` to its top.
pub data Billow {
  shape: Shape,
  x: Int,
  height: Int,
  z: Int,
  radius: Int,
  rise: Int,

  // When it formed, in seconds.
  time: Int,
}

// A bubble's flight, and the billows that it left.
pub data Plume { flight: Flight, billows: List<Billow> }

pub data Cloud { base: Int, stature: Int, plumes: List<Plume> }

pub fn Cloud.billows(self) -> List<Billow> { @plumes.flat_map(plume => plume.billows) }

// The first rule: no cloud forms below the condensation height.
pub spec fn is_all_above_condensation(plume: Plume, air: Air) -> Bool {
  every billow in plume.billows { billow.height >= air.condensation_height() }
}

// The second rule: a bubble spreads only after it has been cooler than the air around it.
pub spec fn spreads_only_after_cooling(plume: Plume, air: Air) -> Bool {
  every billow in plume.billows {
    if billow.shape == :sheet {
      any reading in plume.flight.trail {
        reading.time < billow.time and reading.temperature < air.temperature_at(reading.height)
      }
    }
  }
}

pub fn grow(air: Air, seed: Seed) -> Cloud {
  claim result.base == air.condensation_height()
  claim every plume in result.plumes { is_all_above_condensation(plume, air) }
  claim every plume in result.plumes { spreads_only_after_cooling(plume, air) }

  var plumes = List<Plume>()
  for number, bubble in thermals.release(air, seed) {
    // Each bubble has its own dice, so that a small change in the air changes the cloud only a
    // little.
    var dice = random.stream(seed, number)
    plumes.push(plume_of(bubble, air, edit dice))
  }

  Cloud { base: air.condensation_height(), stature: thermals.stature(air), plumes }
}

fn plume_of(bubble: Bubble, air: Air, edit dice: Rng) -> Plume {
  claim is_all_above_condensation(result, air)
  claim spreads_only_after_cooling(result, air)

  flight = fly(bubble, air)
  base = air.condensation_height()
  var billows = heaps(flight, base, edit dice)
  if flight.ending is :stalled(height)
      and height >= base
      and bubble.mixing <= most_mixing_to_spread {
    billows.append(sheets(flight, height, air, edit dice))
  }

  Plume { flight, billows }
}

// The billows along the part of a trail that's above the cloud's base.
fn heaps(flight: Flight, base: Int, edit dice: Rng) -> List<Billow> {
  claim every billow in result { billow.shape == :heap and billow.height >= base }

  var billows = List<Billow>()
  var last_top = base
  for reading in flight.trail {
    if reading.height < max(base, last_top) { continue }

    // A billow is never higher than its bubble went.
    room = flight.peak().height - reading.height
    radius = min(flight.bubble.radius * dice.between(65, 135) / 100, room)
    if radius * 3 < flight.bubble.radius { break }
    billows.push(Billow {
      shape: :heap,
      x: reading.x + flight.bubble.radius * dice.between(-50, 50) / 100,
      height: reading.height,
      z: flight.bubble.z + flight.bubble.radius * dice.between(-50, 50) / 100,
      radius,
      rise: radius,
      time: reading.time,
    })

    last_top = reading.height + radius * 2 / 3
  }

  billows
}

// The billows that a stalled bubble leaves as it slides outward and downwind, thinning as it goes.
fn sheets(flight: Flight, height: Height, air: Air, edit dice: Rng) -> List<Billow> {
  claim every billow in result { billow.height >= height and billow.time > flight.peak().time }

  peak = flight.peak()
  depth = F64(height - air.condensation_height())
  size = min(F64(flight.bubble.radius), depth * 0.2 + 50.0)
  angle = dice.float() * tau
  reach = depth * within(edit dice, 0.3, 0.55)
  downwind = depth * F64(air.wind_at(height)) * within(edit dice, 0.004, 0.009)
  var billows = List<Billow>()
  for step in 1..=sheets_in_a_spread {
    along = F64(step) / F64(sheets_in_a_spread)
    rise = size * (1.25 - 1.05 * along.sqrt())
    billows.push(Billow {
      shape: :sheet,
      x: peak.x + whole((angle.cos() * reach + downwind) * along),

      // The sheets thin from below, which keeps their tops level.
      height: height + max(whole(size - rise), 0),
      z: flight.bubble.z + whole(angle.sin() * reach * along),
      radius: whole(size * within(edit dice, 2.0, 3.0)),
      rise: whole(rise),
      time: peak.time + step * 20,
    })
  }

  billows
}
