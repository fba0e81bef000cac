// Which pixels an inverter refuses, and why.

import ./test/helpers/answers { ideal_of }
import ./test/helpers/cameras { barrel, pinhole, strong_barrel, webcam }
import ./test/helpers/geometry { at, circle }

test "the image includes its edges, and nothing past them" {
  inverter = Inverter(pinhole, 640, 480)
  expect inverter.undistort(at(each(0.0, 640.0), each(0.0, 480.0))) is :ideal(_)
  for pixel in [at(-1e-9, 9.0), at(9.0, -1e-9), at(640.000001, 9.0), at(9.0, 480.000001)] {
    expect inverter.undistort(pixel) == :refused(:outside_image)
  }
}

test "a pixel that isn't finite is outside the image" {
  odd = each(F64.nan(), F64.infinity(), -F64.infinity())
  pixel = each(at(odd, 9.0), at(9.0, odd))
  expect Inverter(strong_barrel, 640, 480).undistort(pixel) == :refused(:outside_image)
}

test "a pixel is answered up to the fold, and refused past it" {
  inverter = Inverter(strong_barrel, 640, 480)
  expect inverter.fold_radius().is_near(2.0 / 3.0, 1e-15)
  for direction in circle(2000.0 / 9.0, 12) {
    expect inverter.undistort(at(320.0, 240.0) + direction * (1.0 - 1e-12)) is :ideal(_)
    expect inverter.undistort(at(320.0, 240.0) + direction * (1.0 + 1e-12))
      == :refused(:beyond_fold)
  }
}

test "a pixel is refused if its only solution is on the far side of the fold" {
  // This lens folds at r = 1, which it sends to 0.6, and then rises again.
  lens = Calibration { ..pinhole, fx: 100.0, fy: 100.0, k1: -0.5, k2: 0.1 }
  pixel = lens.distort(lens.to_pixel(at(2.0, 0.0)))
  expect Inverter(lens, 640, 480).undistort(pixel) == :refused(:beyond_fold)
}

test "a lens that only just fails to fold isn't flagged, and answers where it's almost flat" {
  inverter = Inverter(Calibration { ..barrel, k1: -0.5, k2: 0.1126 }, 640, 480)
  expect inverter.fold_radius() == F64.infinity() and not inverter.folds_before_corners
  expect (ideal_of(inverter, at(628.0, 240.0)) - at(883.30, 240.0)).length() <= 0.01
  expect (ideal_of(inverter, at(629.0, 240.0)) - at(956.92, 240.0)).length() <= 0.01
}

test "a lens that only just folds is flagged, and refuses what's past that" {
  inverter = Inverter(Calibration { ..barrel, k1: -0.5, k2: 0.1124 }, 640, 480)
  expect inverter.fold_radius().is_near(1.137863, 1e-6) and inverter.folds_before_corners
  expect inverter.undistort(at(each(628.0, 629.0), 240.0)) == :refused(:beyond_fold)
}

test "one fold radius holds in every direction, even on a side that never folds" {
  lens = Calibration { ..barrel, k1: -0.5, k2: 0.1126, p2: 0.001 }
  inverter = Inverter(lens, 640, 480)
  expect inverter.fold_radius().is_near(1.109470, 1e-6) and inverter.folds_before_corners

  (ideal, pixel) = (at(894.438, 240.0), at(630.0, 240.0))
  expect (lens.distort(ideal) - pixel).length() <= 1e-5
  expect inverter.project(ideal) == :refused(:beyond_fold)
  expect inverter.undistort(pixel) == :refused(:beyond_fold)
}

test "a lens that never folds has an infinite fold radius" {
  expect Inverter(webcam, 752, 480).fold_radius() == F64.infinity()
}

test "a batch keeps each refusal in its pixel's place" {
  inverter = Inverter(strong_barrel, 640, 480)
  pixels = [at(0.0, 0.0), at(400.0, 200.0), at(F64.nan(), 5.0), at(320.0, 240.0), at(400.0, 200.0)]
  moved = inverter.undistort(at(400.0, 200.0))
  expect moved is :ideal(_)
  expect inverter.undistort_all(pixels)
    == [:refused(:beyond_fold), moved, :refused(:outside_image), :ideal(at(320.0, 240.0)), moved]

  expect inverter.undistort_all([]) == []
}

test "any floats at all give a rejection, a refusal or a true answer" (
  lens: Calibration,
  pixel: Point,
) {
  camera = Calibration { ..lens, fx: lens.fx.abs(), fy: lens.fy.abs() }
  inverter = Inverter(camera, 640, 480) catch _ { return }
  expect inverter.fold_radius() > 0.0
  if inverter.undistort(pixel) is :ideal(ideal) {
    expect ideal.x.is_finite() and ideal.y.is_finite()
    expect (camera.distort(ideal) - pixel).length() <= 1e-6
  }
}
