import random
import ./test/helpers/rotations { no_turn, random_rotation }

fn identity_with(row: Size, column: Size, entry: F64) -> Matrix {
  var rows = no_turn
  rows[row][column] = entry
  rows
}

test "a rotation that's rounded to four places is accepted" {
  check([[0.9848, 0.0, -0.1736], [0.0, 1.0, 0.0], [0.1736, 0.0, 0.9848]])
}

test "any rotation is accepted once it's rounded to four places" (seed: Int) {
  var rng = random.new(seed)
  var rows = random_rotation(edit rng, error: 0.0)
  for edit row in rows {
    for edit entry in row { entry = entry.round_to(4) }
  }

  check(rows)
}

test "a matrix that isn't a rotation is rejected, with the reason" {
  expect check(identity_with(0, 0, -1.0)) fails :mirrored
  expect check(identity_with(0, 0, 1.001)) fails :not_orthonormal
  expect check(identity_with(0, 0, F64.nan())) fails :not_finite
  expect check(identity_with(0, 1, 0.01)) fails :not_orthonormal
  expect check([[0.0; 3]; 3]) fails :not_orthonormal
}

test "every entry is checked" {
  (row, column) = (each(0..3), each(0..3))
  for bad in [F64.nan(), F64.infinity(), -F64.infinity()] {
    expect check(identity_with(row, column, bad)) fails :not_finite
  }

  // An error on the diagonal counts about twice in the product.
  (near, far) = if row == column { (0.000499, 0.000501) } else { (0.001, 0.001001) }
  for sign in [1.0, -1.0] {
    check(identity_with(row, column, no_turn[row][column] + sign * near))
    expect check(
      identity_with(row, column, no_turn[row][column] + sign * far)
    ) fails :not_orthonormal
  }
}

test "a matrix whose products overflow is rejected" {
  expect check([[1e200, 1e200, 0.0], [-1e200, 1e200, 0.0], [0.0, 0.0, 1.0]]) fails :not_orthonormal
}

test "it's the rows that have to be near orthonormal, and not the columns" {
  // One is the other's transpose. The first has a row whose squared length is 1.0014.
  expect check([[0.60042, 0.80056, 0.0], [-0.8, 0.6, 0.0], [0.0, 0.0, 1.0]]) fails :not_orthonormal
  check([[0.60042, -0.8, 0.0], [0.80056, 0.6, 0.0], [0.0, 0.0, 1.0]])
}
