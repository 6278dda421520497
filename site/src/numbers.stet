// Small helpers for floats, which know nothing of the weather.
import random { Rng }

pub fn within(edit dice: Rng, low: F64, high: F64) -> F64 { low + (high - low) * dice.float() }

// The nearest whole number.
pub fn whole(number: F64) -> Int { number.round().to_int() else panic("the number is finite") }
