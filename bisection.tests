test "it finds the very last float, at any scale" {
  edge = each(0.0, 1e-320, 1.0, 1e308)
  expect last_where(0.0, F64.max_value(), x => x <= edge) == edge
}

expect last_where(2.0, 2.0, _ => false) == 2.0
