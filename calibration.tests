const oblong_pixels = Calibration { fx: 800.0, fy: 400.0, cx: 320.0, cy: 240.0 }

// This is (0.5, 0.25) in normalized coordinates, so r² is 5/16, and all the sums below are exact.
const ideal = Point { x: 720.0, y: 340.0 }

test "normalized coordinates count focal lengths from the principal point" {
  expect oblong_pixels.normalize(ideal) == Point { x: 0.5, y: 0.25 }
  expect oblong_pixels.to_pixel(Point { x: 0.5, y: 0.25 }) == ideal
}

test "a lens with no coefficients moves nothing" { expect oblong_pixels.distort(ideal) == ideal }

test "each coefficient moves a pixel by the amount worked out by hand" {
  (calibration, x, y) = each(
    (Calibration { ..oblong_pixels, k1: 1.0 }, 125.0, 31.25),
    (Calibration { ..oblong_pixels, k2: 1.0 }, 39.0625, 9.765625),
    (Calibration { ..oblong_pixels, k3: 1.0 }, 12.20703125, 3.0517578125),
    (Calibration { ..oblong_pixels, p1: 1.0 }, 200.0, 175.0),
    (Calibration { ..oblong_pixels, p2: 1.0 }, 650.0, 100.0),
  )

  expect calibration.distort(ideal) - ideal == Point { x, y }
}
