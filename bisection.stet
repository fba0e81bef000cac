// Bisection over floats.

// Returns the last float before `holds` turns false, taking it to be true at `low` and false at
// `high`. Halving the count of floats that are left, and not the distance, takes at most 64 steps
// at any scale.
pub fn last_where(low: F64, high: F64, holds: fn(F64) -> Bool) -> F64 {
  var before = low.ordered_bits(), after = high.ordered_bits()
  while before < after and after - before > 1 {
    middle = before + (after - before) / 2
    if holds(F64.from_ordered_bits(middle)) { before = middle } else { after = middle }
  }

  F64.from_ordered_bits(before)
}
