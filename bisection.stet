// Bisection over floats.

import ./definitions { next_float }

// Returns the last float before `holds` turns false, taking it to be true at `low` and false at
// `high`. Halving the count of floats that are left, and not the distance, takes at most 64 steps
// at any scale.
pub fn last_where(low: F64, high: F64, holds: pure fn(F64) -> Bool) -> F64 {
  spec is_range = F64(0).ordered_bits()
    <= low.ordered_bits()
    < high.ordered_bits()
    <= F64.infinity().ordered_bits()

  claim if is_range {
    low.ordered_bits() <= result.ordered_bits() < high.ordered_bits()
  }

  claim if is_range and holds(low) and not holds(high) {
    holds(result) and not holds(next_float(result))
  }

  var before = low.ordered_bits(), after = high.ordered_bits()
  while before < after and after - before > 1 {
    invariant if is_range { low.ordered_bits() <= before < after <= high.ordered_bits() }
    invariant if holds(low) { holds(F64.from_ordered_bits(before)) }
    invariant if not holds(high) { not holds(F64.from_ordered_bits(after)) }

    middle = before + (after - before) / 2
    if holds(F64.from_ordered_bits(middle)) { before = middle } else { after = middle }
  }

  F64.from_ordered_bits(before)
}
