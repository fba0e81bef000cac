// Ways to draw a number.

import random { Rng }

pub fn within(edit rng: Rng, limit: F64) -> F64 { (2.0 * rng.float() - 1.0) * limit }

// Returns a number from low to high, with each power of ten as likely as the next.
pub fn at_any_scale(edit rng: Rng, low: F64, high: F64) -> F64 {
  low * (high / low).pow(rng.float())
}
