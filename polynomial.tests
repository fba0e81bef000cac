fn with_roots(roots: [F64]) -> List<F64> {
  var coefficients: List<F64> = [1.0]
  for root in roots { coefficients = product(coefficients, [-root, 1.0]) }
  coefficients
}

fn expect_sign_changes(coefficients: [F64], expected: [F64]) {
  found = sign_changes(coefficients)
  expect found.size == expected.size
  for i, root in expected { expect found[i].is_near(root, root * 1e-8) }
}

expect evaluate([1.0, 2.0, 3.0], 10.0) == 321.0
expect product([1.0, 2.0], [3.0, 4.0, 5.0]) == [3.0, 10.0, 13.0, 10.0]
expect sum([1.0, 2.0], [3.0, 4.0, 5.0]) == [4.0, 6.0, 5.0]
expect product([], []) == []
expect derivative([1.0, 1.0, 1.0, 1.0], 2) == [2.0, 6.0]

test "every positive root is found, in order, and no negative one" (choices: [Bool; 9]) {
  var roots = List<F64>()
  for i, root in [7.0, -3.0, 0.25, 100.0, -0.5, 1.0, 2.0, 0.001, 2.5] {
    if choices[i] { roots.push(root) }
  }

  expect_sign_changes(with_roots(roots), roots.filter(root => root > 0.0).sorted())
}

test "a narrow dip is found" {
  expect_sign_changes(with_roots([1.0, 1.000001]), [1.0, 1.000001])
}

test "a root is found at any scale" {
  root = each(1e-300, 1e300)
  expect_sign_changes([1.0, -1.0 / root, 0.0, 0.0], [root])
}

test "a polynomial that's never negative has no sign change" {
  expect sign_changes([]) == []
  expect sign_changes([0.0, 0.0]) == []
  expect sign_changes([1.0, -1.0, 1.0]) == []
}
