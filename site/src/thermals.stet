// Where the bubbles start: a crowd under the main tower, and small huddles all over the plain.
import random { Rng }
import ./air { Air }
import ./bubble { Bubble, Flight, fly }
import ./numbers { whole, within }

pub const tower_bubbles = 44
const huddles = 38
const bubbles_in_a_huddle = 7

// A bubble in the middle of the tower is shielded by the others, so it hardly mixes.
pub const least_mixing = 7

// No bubble starts more than this much warmer than the air at the ground.
const most_warmth = 240

pub const seed_count = 10_000

// Chooses among the ways in which the same air can bubble.
pub type Seed = Int where 0 <= it < seed_count

pub fn strongest_flight(air: Air) -> Flight {
  fly(Bubble { radius: 0, warmth: most_warmth, mixing: least_mixing }, air)
}

// How high the strongest bubbles get. Deeper currents are also wider, so this sets the scale of the
// whole sky.
pub fn stature(air: Air) -> Int { strongest_flight(air).peak().height }

// The main tower's bubbles come first, starting with the strongest, which is in its middle.
pub fn release(air: Air, seed: Seed) -> List<Bubble> {
  // The chart doesn't promise a climb that no bubble is fit to make.
  claim result.size > 0 and is_as_strong(result[0], strongest_flight(air).bubble)

  top = F64(stature(air))
  depth = max(top - F64(air.condensation_height()), 0.0)
  var dice = random.new(seed)
  var bubbles = List<Bubble>()
  for rank in 0..tower_bubbles { bubbles.push(tower_bubble(rank, depth, edit dice)) }
  bubbles[0] = Bubble { ..bubbles[0], warmth: most_warmth, mixing: least_mixing }
  for number in 0..huddles {
    bubbles.append(huddle(site_of_huddle(number, top, depth, edit dice), depth, edit dice))
  }

  bubbles
}

spec fn is_as_strong(a: Bubble, b: Bubble) -> Bool { a.warmth == b.warmth and a.mixing == b.mixing }

// The bubbles lie in a sunflower's spiral. The outer ones mix more and stop lower, which heaps the
// cloud up toward its middle.
fn tower_bubble(rank: Int, depth: F64, edit dice: Rng) -> Bubble {
  outward = F64(rank) / F64(tower_bubbles)
  angle = F64(rank) * 2.4 + dice.float()
  distance = outward.pow(0.8) * (200.0 + depth * 0.36)
  size = (130.0 + depth * 0.085) * (1.0 - 0.25 * outward)
  Bubble {
    x: whole(angle.cos() * distance * 1.35),
    z: whole(angle.sin() * distance * 0.85),
    radius: whole(size * within(edit dice, 0.8, 1.2)),
    warmth: dice.between(170, most_warmth),
    mixing: least_mixing + whole(outward.pow(1.6) * within(edit dice, 36.0, 64.0)),
    release_time: whole((1.0 - outward) * within(edit dice, 20.0, 200.0)),
  }
}

// The sites fan out into the distance, as the view does. Small puffs come almost overhead, but the
// air in front of a tall cloud is left clear.
fn site_of_huddle(number: Int, top: F64, depth: F64, edit dice: Rng) -> (F64, F64) {
  shallowness = ((4500.0 - depth) / 3000.0).clamp(0.0, 1.0)
  nearest = -0.45 - 0.7 * shallowness
  behind = nearest + (2.2 - nearest) * (F64(number) / F64(huddles)).pow(1.0 + 0.6 * shallowness)

  // Steps of the golden ratio keep each site well to one side of the last.
  across = (F64(number) * 0.618 + dice.float() * 0.2).floor_mod(1.0) * 2.0 - 1.0
  span = 3500.0 + top
  (across * (1.05 + 0.5 * behind) * span, behind * span)
}

fn huddle(site: (F64, F64), depth: F64, edit dice: Rng) -> List<Bubble> {
  vigor = dice.float()
  size = (125.0 + depth * 0.046) * (0.7 + 0.6 * vigor)
  mixing = (84.0 + depth * 0.001) * (1.0 - 0.5 * vigor)
  var bubbles = List<Bubble>()
  for rank in 0..bubbles_in_a_huddle {
    angle = F64(rank) * 2.4 + dice.float()
    distance = F64(rank).sqrt() * size * 0.85
    bubbles.push(Bubble {
      x: whole(site.0 + angle.cos() * distance),
      z: whole(site.1 + angle.sin() * distance * 0.6),
      radius: whole(size * within(edit dice, 0.8, 1.2)),
      warmth: dice.between(160, most_warmth),
      mixing: whole(mixing * (1.0 + 0.1 * F64(rank))),
      release_time: dice.below(300),
    })
  }

  bubbles
}
