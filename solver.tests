import random
import ./calibration { Calibration }
import ./frame { Unturned }
import ./test/helpers/answers { expect_answer, ideal_of }
import ./test/helpers/cameras {
  inverter_reaching, off_axis_lens, pinhole, strong_barrel, unit_camera, webcam,
}
import ./test/helpers/geometry { at, circle, is_inside }
import ./test/helpers/random_cameras {
  Tangential, inverter_around_fold, lens_of_any_strength, random_inverter, random_lens,
}
import ./test/helpers/random_numbers { at_any_scale }

// Distorts a ring of ideal points, and expects each to be found again.
fn expect_ring_comes_back(lens: Calibration, radius: F64, count: Size) {
  ring = circle(radius, count)
  reach = ring.map(ray => lens.distort(ray).length()).max() else panic("the ring is empty")
  inverter = inverter_reaching(lens, reach)
  camera = inverter.calibration
  for ray in ring {
    pixel = camera.distort(camera.to_pixel(ray))
    ideal = ideal_of(inverter, pixel)
    expect (camera.distort(ideal) - pixel).length() <= 1e-6

    // Next to the fold, a point can move by the square root of the tolerance.
    expect (camera.normalize(ideal) - ray).length() <= 1e-3 * radius
  }
}

test "it agrees with answers worked out to 50 digits by another solver" {
  (pixel, ideal) = each(
    (at(0.0, 0.0), at(-128.6204398368788, -87.99693578455863)),
    (at(752.0, 0.0), at(893.7884919030587, -90.92566505224762)),
    (at(100.25, 400.5), at(55.75679634096289, 425.99374601177266)),
    (at(752.0, 480.0), at(893.1834455061022, 564.0213066267478)),
  )

  expect (ideal_of(Inverter(webcam, 752, 480, 1e-10), pixel) - ideal).length() < 1e-9
}

test "the principal point stays where it is" {
  expect ideal_of(Inverter(each(pinhole, strong_barrel), 640, 480), at(320.0, 240.0))
    == at(320.0, 240.0)
}

test "every point inside the fold is found again" (seed: Int, strength: Tangential) {
  var rng = random.new(seed)
  lens = random_lens(edit rng, strength)
  radius = min(inverter_reaching(lens, 1.0).fold_radius(), 3.0)
  for part in [0.3, 0.9, 0.999, 0.9999] { expect_ring_comes_back(lens, radius * part, 11) }
}

test "on any camera and at any tolerance, only the fold refuses a pixel of the image" (
  seed: Int,
  strength: Tangential,
) {
  var rng = random.new(seed)
  inverter = random_inverter(edit rng, strength)
  size = at(F64(inverter.width), F64(inverter.height))
  for _ in 0..50 {
    pixel = size * at(rng.float(), rng.float())
    if inverter.undistort(pixel) != :refused(:beyond_fold) { expect_answer(inverter, pixel) }
  }
}

test "on any camera and at any tolerance, the answers stop at the fold's outline" (
  seed: Int,
  strength: Tangential,
) {
  var rng = random.new(seed)
  inverter = inverter_around_fold(edit rng, strength) else return
  camera = inverter.calibration
  principal = at(camera.cx, camera.cy)
  outline = circle(inverter.fold_radius(), 1800).map(ray => camera.distort(camera.to_pixel(ray)))
  for i in 0..outline.size by 199 {
    for scale in [0.5, 0.999, 1.001, 1.05] {
      pixel = principal + (outline[i] - principal) * scale
      if is_inside(outline, pixel) {
        expect_answer(inverter, pixel)
      } else {
        expect inverter.undistort(pixel) == :refused(:beyond_fold)
      }
    }
  }
}

// The restart would hide a weaker Newton's method from the other tests, and it's far slower.
test "a real lens needs no restart, even next to the fold" (seed: Int) {
  var rng = random.new(seed)
  inverter = inverter_around_fold(edit rng, :slight) else return
  camera = inverter.calibration
  for part in [0.3, 0.9, 0.9999] {
    for ray in circle(inverter.fold_radius() * part, 11) {
      pixel = camera.distort(camera.to_pixel(ray))
      found = newton_from_center(inverter, pixel)
      expect answer_along(inverter, Unturned { inverter, camera }, found, pixel) is not none
    }
  }
}

test "a pixel is answered whatever the sizes of the focal lengths and the coefficients" (
  seed: Int,
) {
  var rng = random.new(seed)
  lens = lens_of_any_strength(edit rng)

  // The focal length is the one that puts this ray's pixel 100 from the principal point.
  radius =
    min(Inverter(lens, 1, 1).fold_radius() * rng.float(), at_any_scale(edit rng, 1e-250, 1e25))
  ray = at(0.6, 0.8) * radius
  focal = 100.0 / lens.distort(ray).length()
  camera = Calibration { ..lens, fx: focal, fy: focal }
  expect_answer(Inverter(camera, 100, 100), camera.distort(camera.to_pixel(ray)))
}

test "a point is found even where the way from the center runs into the fold" {
  lens = each(off_axis_lens, Calibration { ..unit_camera, k1: 3.51, k2: -1.65, k3: 0.364, p2: 1.0 })
  radius = inverter_reaching(lens, 1.0).fold_radius()
  expect_ring_comes_back(lens, radius * each(0.99, 0.9999), 500)
}

test "a lens that never folds answers even where Newton's method can't start from the center" {
  // The first one's miss is too small to square. For the others, the first step is over 2^100 times
  // too long.
  camera = each(
    Calibration { ..pinhole, fx: 1e200, fy: 1e200 },
    Calibration { ..unit_camera, k1: 1e100 },
    Calibration { ..unit_camera, fx: 1e-100, fy: 1e-100, k1: 0.1 },
  )

  pixel = at(600.0, 400.0)
  expect (camera.distort(ideal_of(Inverter(camera, 640, 480), pixel)) - pixel).length() <= 1e-6
}

test "the center is answered at every extreme of the coefficients" {
  extremes = [0.0, 1e-320, -1e-320, 1e100, -1e100]
  lens = Calibration { ..pinhole, k1: each(extremes), k3: each(extremes), p1: each(extremes) }
  expect ideal_of(Inverter(lens, 640, 480), at(320.0, 240.0)) == at(320.0, 240.0)
}
