// Turns the trails of bubbles into billows.
import random { Rng }
import ./air { Air, Height }
import ./bubble { Bubble, Flight, fly }
import ./numbers { whole, within }
import ./thermals { Seed, least_mixing }

// A bubble that mixes more than this has too little left to spread, and just evaporates.
const most_mixing_to_spread = 11

const slabs_on_a_side = 14

// How long a billow takes to swell to its full size, in seconds.
pub const swelling_time = 70

// A climbing bubble leaves heaps behind it, and a spreading one leaves slabs.
pub type Shape = heap | slab

// A ball of cloud, `radius` meters from its center to its side and `rise` to its top.
pub data Billow {
  shape: Shape,
  x: Int,
  height: Int,
  z: Int,
  radius: Int,
  rise: Int,

  // When it formed, in seconds.
  time: Int,
}

// A bubble's flight, and the billows that it left.
pub data Plume { flight: Flight, billows: List<Billow> }

pub data Cloud { base: Int, stature: Int, plumes: List<Plume> }

pub fn Cloud.billows(self) -> List<Billow> { @plumes.flat_map(plume => plume.billows) }

// How many seconds old the cloud is, at a share of the time that it takes to grow.
pub fn Cloud.age_at(self, progress: F64) -> Int {
  last_billow = @billows().map(billow => billow.time + swelling_time).max() else 0
  last_bubble = @plumes.map(plume => plume.flight.peak().time + 1).max() else 0
  whole(F64(max(last_billow, last_bubble)) * progress)
}

// The flight that a plume carries is the one that its bubble makes through this air.
pub spec fn is_flown_through(plume: Plume, air: Air) -> Bool {
  plume.flight == fly(plume.flight.bubble, air)
}

// The first rule: no cloud forms below the condensation height.
pub spec fn is_all_above_condensation(plume: Plume, air: Air) -> Bool {
  every billow in plume.billows { billow.height >= air.condensation_height() }
}

// The second rule: a bubble spreads only after it has ended its climb cooler than the air around
// it. Having been cooler for a moment on the way up isn't enough.
pub spec fn spreads_only_after_cooling(plume: Plume, air: Air) -> Bool {
  peak = plume.flight.peak()
  every billow in plume.billows {
    if billow.shape == :slab {
      plume.flight.ending is :stalled(_)
        and peak.time < billow.time
        and peak.temperature < air.temperature_at(peak.height)
    }
  }
}

// A flat top can't be passed off as heaps. Each is round, and is left where its bubble was at the
// time.
spec fn is_heaped_along_trail(plume: Plume) -> Bool {
  every billow in plume.billows { billow.shape == :slab or is_ball_on(plume.flight, billow) }
}

spec fn is_ball_on(flight: Flight, billow: Billow) -> Bool {
  reach = flight.bubble.radius
  billow.rise == billow.radius
    and (billow.z - flight.bubble.z).abs() <= reach
    and any reading in flight.trail {
      billow.height == reading.height
        and billow.time == reading.time
        and (billow.x - reading.x).abs() <= reach
    }
}

// No part of a billow is higher than its bubble ever went.
spec fn is_within_reach(plume: Plume) -> Bool {
  every billow in plume.billows { billow.height + billow.rise <= plume.flight.peak().height }
}

// An empty sky would keep both rules. So a bubble that climbs well above the condensation height
// has to leave a heap, and one from the tower's core that settles above it has to spread.
spec fn forms_when_it_should(plume: Plume, air: Air) -> Bool {
  (flight, base) = (plume.flight, air.condensation_height())
  should_spread = flight.ending is :stalled(height)
    and height >= base
    and flight.bubble.mixing <= most_mixing_to_spread
  (not has_room_for_a_heap(flight, base) or plume.billows.any(billow => billow.shape == :heap))
    and should_spread == plume.billows.any(billow => billow.shape == :slab)
}

// No storm loses its anvil. A bubble from the core that was as warm as the air after it condensed,
// and ends its climb cooler, has to spread, at whatever height and however its flight is labeled.
spec fn keeps_its_anvil(plume: Plume, air: Air) -> Bool {
  (flight, peak) = (plume.flight, plume.flight.peak())
  was_warm_cloud = any reading in flight.trail {
    reading.height >= air.condensation_height()
      and reading.temperature >= air.temperature_at(reading.height)
  }

  ends_cooler = peak.temperature < air.temperature_at(peak.height)
  if flight.bubble.mixing <= most_mixing_to_spread and was_warm_cloud and ends_cooler {
    plume.billows.any(billow => billow.shape == :slab)
  }
}

// The bubble went on climbing for its own radius after it had condensed. The heaps of one that's
// under 2 m in radius could be rounded away.
spec fn has_room_for_a_heap(flight: Flight, base: Int) -> Bool {
  radius = flight.bubble.radius
  radius >= 2
    and flight.trail.any(reading => base <= reading.height <= flight.peak().height - radius)
}

pub fn grow(air: Air, seed: Seed) -> Cloud {
  claim result.base == air.condensation_height()
  claim result.plumes.map(plume => plume.flight.bubble) == thermals.release(air, seed)
  claim every plume in result.plumes { is_flown_through(plume, air) }
  claim every plume in result.plumes { is_all_above_condensation(plume, air) }
  claim every plume in result.plumes { spreads_only_after_cooling(plume, air) }
  claim every plume in result.plumes { is_heaped_along_trail(plume) }
  claim every plume in result.plumes { is_within_reach(plume) }
  claim every plume in result.plumes { forms_when_it_should(plume, air) }
  claim every plume in result.plumes { keeps_its_anvil(plume, air) }

  var plumes = List<Plume>()
  for number, bubble in thermals.release(air, seed) {
    // Each bubble has its own dice, so that a small change in the air changes the cloud only a
    // little.
    var dice = random.stream(seed, number)
    plumes.push(plume_of(bubble, air, edit dice))
  }

  Cloud { base: air.condensation_height(), stature: thermals.stature(air), plumes }
}

fn plume_of(bubble: Bubble, air: Air, edit dice: Rng) -> Plume {
  claim result.flight.bubble == bubble and is_flown_through(result, air)
  claim is_all_above_condensation(result, air)
  claim spreads_only_after_cooling(result, air)
  claim is_heaped_along_trail(result)
  claim is_within_reach(result)
  claim forms_when_it_should(result, air)
  claim keeps_its_anvil(result, air)

  flight = fly(bubble, air)
  base = air.condensation_height()
  var billows = heaps(flight, base, edit dice)
  if flight.ending is :stalled(height)
      and height >= base
      and bubble.mixing <= most_mixing_to_spread {
    billows.append(slabs(flight, height, air, edit dice))
  }

  Plume { flight, billows }
}

// The billows along the part of a trail that's above the cloud's base.
fn heaps(flight: Flight, base: Int, edit dice: Rng) -> List<Billow> {
  proved require flight.is_read_at_each_stride()
  claim every billow in result {
    billow.shape == :heap and base <= billow.height <= flight.peak().height - billow.rise
  }

  claim every billow in result { is_ball_on(flight, billow) }
  claim if has_room_for_a_heap(flight, base) { result.size > 0 }

  var billows = List<Billow>()
  var last_top = base
  for at, reading in flight.trail {
    invariant billows.size > 0
      or (last_top == base and every i in 0..at { flight.trail[i].height < base })

    if reading.height < max(base, last_top) { continue }

    // A billow is never higher than its bubble went.
    room = flight.peak().height - reading.height
    radius = min(flight.bubble.radius * dice.between(55, 140) / 100, room)
    if radius * 3 < flight.bubble.radius { break }
    billows.push(Billow {
      shape: :heap,
      x: reading.x + flight.bubble.radius * dice.between(-50, 50) / 100,
      height: reading.height,
      z: flight.bubble.z + flight.bubble.radius * dice.between(-50, 50) / 100,
      radius,
      rise: radius,
      time: reading.time,
    })

    last_top = reading.height + radius * 4 / 5
  }

  billows
}

// The billows that a stalled bubble leaves as it slides outward and downwind, thinning as it goes.
fn slabs(flight: Flight, height: Height, air: Air, edit dice: Rng) -> List<Billow> {
  require height < flight.peak().height
  claim result.size > 0 and result.all(billow => billow.shape == :slab)
  claim every billow in result {
    height <= billow.height <= flight.peak().height - billow.rise
      and billow.time > flight.peak().time
  }

  peak = flight.peak()
  depth = F64(height - air.condensation_height())
  angle = within(edit dice, -1.0, 1.0)
  reach = depth * within(edit dice, 0.8, 0.95) * staying_power(flight, air)
  size = min(F64(flight.bubble.radius), reach * 0.2 + 50.0)
  room = peak.height - height
  roof = min(whole(size * 1.35), room * 3 / 5)
  downwind = reach * F64(air.wind_at(height)) / 170.0
  var billows = List<Billow>()
  for step in -slabs_on_a_side..=slabs_on_a_side {
    along = F64(step) / F64(slabs_on_a_side)
    rise = whole(size * (0.22 + 1.13 * (1.0 - along.abs()).pow(1.5))).clamp(1, room)
    billows.push(Billow {
      shape: :slab,
      x: peak.x + whole(angle.cos() * reach * along + downwind * along.abs()),

      // The slabs thin from below, which keeps their tops level.
      height: height + max(roof - rise, 0),
      z: flight.bubble.z + whole(angle.sin() * reach * along * 0.2),
      radius: whole(size * within(edit dice, 1.6, 2.4)),
      rise,
      time: peak.time + (step.abs() + 1) * 14,
    })
  }

  billows
}

// How far a bubble spreads before it evaporates, from 0 to 1. Ice lasts, and so does cloud that's
// pressed out quickly under much warmer air. A bubble that has mixed more has less to spread.
fn staying_power(flight: Flight, air: Air) -> F64 {
  peak = flight.peak()
  iciness = F64(-2500 - peak.temperature) / 1500.0
  pressure = F64(air.temperature_at(peak.height) - peak.temperature - 600) / 400.0
  max(iciness, pressure).clamp(0.2, 1.0) * F64(least_mixing)
    / F64(max(flight.bubble.mixing, least_mixing))
}
