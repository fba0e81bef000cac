// Polynomials in one variable, as slices of coefficients with the constant term first.

import ./bisection
import ./definitions { next_float }

pub fn evaluate(coefficients: [F64], x: F64) -> F64 {
  var value = 0.0
  for coefficient in reverse coefficients { value = value * x + coefficient }
  value
}

pub fn sum(a: [F64], b: [F64]) -> List<F64> {
  var result = List.filled(max(a.size, b.size), 0.0)
  for i, term in a { result[i] += term }
  for i, term in b { result[i] += term }
  result
}

pub fn product(a: [F64], b: [F64]) -> List<F64> {
  if a.is_empty() or b.is_empty() { return [] }

  var result = List.filled(a.size + b.size - 1, 0.0)
  for i, left in a {
    for j, right in b { result[i + j] += left * right }
  }

  result
}

// Returns each x from 0 up at which the polynomial turns negative or stops being negative, in
// rising order.
//
// A polynomial is monotonic between the sign changes of its derivative, so it has at most one of
// its own in each such stretch. Working back from the highest derivative therefore finds even a dip
// that's too narrow for a scan to notice.
pub fn sign_changes(coefficients: [F64]) -> List<F64> {
  claim are_rising(result)
  claim every x in result { changes_sign_at(coefficients, x) }
  claim if result.is_empty() { ends_as_it_starts(coefficients) }
  claim first_leaves_starting_sign(coefficients, result)

  var changes = List<F64>()
  for order in reverse 0..coefficients.size {
    invariant if order == 0 {
      every x in changes { changes_sign_at(coefficients, x) }
    }

    invariant if order == 0 { first_leaves_starting_sign(coefficients, changes) }

    changes = sign_changes_between(derivative(coefficients, order), changes)
  }

  changes
}

// The polynomial has to be monotonic between its turning points.
fn sign_changes_between(coefficients: [F64], turning_points: [F64]) -> List<F64> {
  proved require are_rising(turning_points)

  claim are_rising(result)
  claim every x in result { changes_sign_at(coefficients, x) }
  claim if result.is_empty() { ends_as_it_starts(coefficients) }
  claim first_leaves_starting_sign(coefficients, result)

  var changes = List<F64>(), low = 0.0
  for i, high in turning_points + [F64.max_value()] {
    invariant identical(
      low,
      if i == 0 {
        0.0
      } else if i <= turning_points.size {
        turning_points[i - 1]
      } else {
        F64.max_value()
      },
    )
    invariant are_rising(changes)
    invariant first_leaves_starting_sign(coefficients, changes)
    invariant every x in changes {
      x.ordered_bits() <= low.ordered_bits() and changes_sign_at(coefficients, x)
    }

    invariant if changes.is_empty() {
      is_negative_at(coefficients, low) == is_negative_at(coefficients, 0.0)
    }

    was_negative = is_negative_at(coefficients, low)
    if is_negative_at(coefficients, high) != was_negative {
      change = bisection.last_where(low, high, x => is_negative_at(coefficients, x) == was_negative)
      changes.push(change)
    }

    low = high
  }

  changes
}

fn is_negative_at(coefficients: [F64], x: F64) -> Bool { evaluate(coefficients, x) < 0.0 }

pub fn derivative(coefficients: [F64], order: Size) -> List<F64> {
  claim if order == 0 { identical(result[..], coefficients) }

  var result = List<F64>()
  for power in order..coefficients.size {
    var coefficient = coefficients[power]
    for step in 0..order { coefficient *= F64(power - step) }
    result.push(coefficient)
  }

  result
}

spec fn changes_sign_at(coefficients: [F64], x: F64) -> Bool {
  x.is_finite()
    and next_float(x).is_finite()
    and (evaluate(coefficients, x) < 0.0) != (evaluate(coefficients, next_float(x)) < 0.0)
}

spec fn ends_as_it_starts(coefficients: [F64]) -> Bool {
  (evaluate(coefficients, 0.0) < 0.0) == (evaluate(coefficients, F64.max_value()) < 0.0)
}

spec fn first_leaves_starting_sign(coefficients: [F64], changes: [F64]) -> Bool {
  changes.is_empty()
    or (evaluate(coefficients, changes[0]) < 0.0) == (evaluate(coefficients, 0.0) < 0.0)
}

spec fn are_rising(xs: [F64]) -> Bool {
  (every x in xs {
    F64(0).ordered_bits() <= x.ordered_bits() <= F64.max_value().ordered_bits()
  }) and every i in 1..xs.size { xs[i - 1].ordered_bits() <= xs[i].ordered_bits() }
}
