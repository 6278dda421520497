// Where the bubbles start: a crowd under the main tower, and small huddles all over the plain.
import math { tau }
import random { Rng }
import ./air { Air }
import ./bubble { Bubble, fly }

const tower_bubbles = 44
const huddles = 46
const bubbles_in_a_huddle = 5

// A bubble in the middle of the tower is shielded by the others, so it hardly mixes.
const least_mixing = 7

// Chooses among the ways in which the same air can bubble.
pub type Seed = Int where 0 <= it < 10_000

// How high the strongest bubbles get. Deeper currents are also wider, so this sets the scale of the
// whole sky.
pub fn stature(air: Air) -> Int {
  fly(Bubble { radius: 0, warmth: 220, mixing: least_mixing }, air).peak().height
}

pub fn release(air: Air, seed: Seed) -> List<Bubble> {
  scale = F64(stature(air))
  var dice = random.new(seed)
  var bubbles = List<Bubble>()
  for rank in 0..tower_bubbles { bubbles.push(tower_bubble(rank, scale, edit dice)) }
  for _ in 0..huddles { bubbles.append(huddle(scale, edit dice)) }

  bubbles
}

// The bubbles lie in a sunflower's spiral. The outer ones mix more and stop lower, which heaps the
// cloud up toward its middle.
fn tower_bubble(rank: Int, scale: F64, edit dice: Rng) -> Bubble {
  outward = F64(rank) / F64(tower_bubbles)
  angle = F64(rank) * 2.4 + dice.float()
  distance = outward.pow(0.8) * (300.0 + scale * 0.33)
  size = (150.0 + scale * 0.068) * (1.0 - 0.35 * outward)
  Bubble {
    x: whole(angle.cos() * distance * 1.35),
    z: whole(angle.sin() * distance),
    radius: whole(size * within(edit dice, 0.8, 1.2)),
    warmth: dice.between(170, 240),
    mixing: least_mixing + whole(outward.pow(1.6) * within(edit dice, 28.0, 56.0)),
    release_time: whole((1.0 - outward) * within(edit dice, 20.0, 200.0)),
  }
}

fn huddle(scale: F64, edit dice: Rng) -> List<Bubble> {
  // The plain fans out behind the tower, as the view does.
  span = 3500.0 + scale
  behind = within(edit dice, -0.45, 2.0)
  x = within(edit dice, -1.0, 1.0) * (0.95 + 0.45 * behind) * span
  size = (170.0 + scale * 0.022) * within(edit dice, 0.7, 1.3)
  mixing = within(edit dice, 48.0, 95.0)
  var bubbles = List<Bubble>()
  for rank in 0..bubbles_in_a_huddle {
    angle = dice.float() * tau
    distance = F64(rank).sqrt() * size
    bubbles.push(Bubble {
      x: whole(x + angle.cos() * distance * 1.2),
      z: whole(behind * span + angle.sin() * distance * 0.7),
      radius: whole(size * within(edit dice, 0.8, 1.2)),
      warmth: dice.between(160, 240),
      mixing: whole(mixing * (1.0 + 0.14 * F64(rank))),
      release_time: dice.below(300),
    })
  }

  bubbles
}

pub fn within(edit dice: Rng, low: F64, high: F64) -> F64 { low + (high - low) * dice.float() }

pub fn whole(number: F64) -> Int {
  number.round().to_int() else panic("a sky's sizes are finite")
}
