test "a sum keeps what a float would lose" {
  expect Wide(1.0).plus(Wide(1e-30)).high == 1.0
  expect Wide(1e-30).plus(Wide(1.0)).minus(Wide(1.0)).high == 1e-30
}

test "a product keeps what a float would lose" {
  tiny = F64(1).ldexp(-40)
  expect Wide(1.0 + tiny).times(Wide(1.0 - tiny)).minus(Wide(1.0)).high == -tiny * tiny
}

test "a quotient is right to 30 digits" {
  (a, b) = (Wide(1.0).plus(Wide(1e-20)), Wide(each(3.0, -0.7, 1e100)).plus(Wide(1e-17)))
  expect a.over(b).times(b).minus(a).high.abs() < 1e-30
}
