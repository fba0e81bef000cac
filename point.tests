test "arithmetic is componentwise" {
  a = Point { x: 6.0, y: -8.0 }
  b = Point { x: 2.0, y: 4.0 }
  expect a + b == Point { x: 8.0, y: -4.0 }
  expect a - b == Point { x: 4.0, y: -12.0 }
  expect a * b == Point { x: 12.0, y: -32.0 }
  expect a / b == Point { x: 3.0, y: -2.0 }
  expect a * 0.5 == Point { x: 3.0, y: -4.0 }
  expect a.dot(b) == -20.0
}

test "a length is right even where its square would overflow or vanish" {
  unit = F64(1).ldexp(each(0, 700, -700))
  expect (Point { x: 3.0, y: -4.0 } * unit).length() == 5.0 * unit
}

test "a point that isn't finite is never close" {
  odd = each(F64.nan(), F64.infinity(), -F64.infinity())
  expect not each(Point { x: odd, y: 0.0 }, Point { x: 0.0, y: odd }).length().is_finite()
}
