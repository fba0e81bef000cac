import random
import ./test/helpers/cameras { unit_camera }
import ./test/helpers/geometry { circle }
import ./test/helpers/random_cameras { Tangential, random_lens }

const center = Point { x: 0.0, y: 0.0 }

test "the Jacobian agrees with differences of the model" (seed: Int, strength: Tangential) {
  var rng = random.new(seed)
  lens = random_lens(edit rng, strength)
  across = Point { x: 1e-6, y: 0.0 }
  down = Point { x: 0.0, y: 1e-6 }
  for point in circle(rng.float(), 5) {
    (_, jacobian) = linearize(lens, point)
    along_x = (lens.distort(point + across) - lens.distort(point - across)) / 2e-6
    along_y = (lens.distort(point + down) - lens.distort(point - down)) / 2e-6
    expect (jacobian.along_x - along_x).length() < 1e-8
    expect (jacobian.along_y - along_y).length() < 1e-8
  }
}

test "five steps reach the limit of precision on an ordinary lens" {
  lens = Calibration { ..unit_camera, k1: -0.28, k2: 0.07, p1: 0.002, p2: -0.001 }
  for ideal in circle(0.8, 7) {
    target = lens.distort(ideal)
    var estimate = estimate_at(lens, center, target)
    for _ in 0..5 {
      estimate = improve(lens, estimate, target, F64.infinity()) else break
    }

    expect (estimate.point - ideal).length() < 1e-14
  }
}

test "it stays inside the radius, though the first full step lands on a second solution" {
  // This lens folds at r = 0.9157, and beyond that it sends 1 to itself.
  lens = Calibration { ..unit_camera, k1: 1.0, k2: -1.0 }
  target = Point { x: 1.0, y: 0.0 }
  found = solve(lens, target, center, 0.9157, 1e-12)
  expect found.x.is_near(0.8191725133961645, 1e-11) and found.y == 0.0
}

test "it gets past a spot where the model is flat" {
  // The radial slope is (1 - r²)², which is 0 where the first full step lands.
  lens = Calibration { ..unit_camera, k1: -2.0 / 3.0, k2: 0.2 }
  target = Point { x: 1.0, y: 0.0 }
  found = solve(lens, target, center, F64.infinity(), 1e-12)
  expect (lens.distort(found) - target).length() <= 1e-12
}

test "it recovers from a first step that's far too long" {
  lens = Calibration { ..unit_camera, k3: 1.0 }
  ideal = Point { x: 6.0, y: -8.0 }
  expect (solve(lens, lens.distort(ideal), center, F64.infinity(), 1e-7) - ideal).length() < 1e-12
}
