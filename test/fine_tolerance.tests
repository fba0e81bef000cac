// Tolerances at the limit of what floats can reach.

import random
import undistort { Calibration, Inverter }
import ./helpers/answers { expect_answer, ideal_of }
import ./helpers/cameras { barrel, large_sensor, webcam }
import ./helpers/geometry { at }
import ./helpers/plain_solution { Sighting, random_sighting, rounded_solution }
import ./helpers/random_cameras { Tangential, random_inverter }
import ./helpers/rotations { no_turn }
import ./helpers/tolerances { finest_tolerance, tolerance_met }

test "an ordinary lens reaches a tolerance of 2e-15 of the image's longer side, but not 1e-16" {
  (width, height) = each((500, 375), (1920, 1080), (3840, 2160), (16_000, 9000), (100, 4000))
  longer_side = F64(max(width, height))
  zoom = longer_side / 752.0
  camera = Calibration {
    ..webcam,
    fx: webcam.fx * zoom,
    fy: webcam.fy * zoom,
    cx: 0.49 * F64(width),
    cy: 0.52 * F64(height),
    k1: each(webcam.k1, 0.3),
  }

  pixels = List.filled_by(41 * 41, i => at(F64(i % 41 * width), F64(i / 41 * height)) / 40.0)
  fine = Inverter(camera, width, height, 2e-15 * longer_side)
  for pixel in pixels { expect_answer(fine, pixel) }

  too_fine = Inverter(camera, width, height, 1e-16 * longer_side)
  expect too_fine.undistort_all(pixels).has(:refused(:no_convergence))
}

test "a crop answers every whole-number pixel at the README's finest tolerance" {
  side = each(64, 128, 500)
  inverter =
    Inverter(large_sensor, side, side, finest_tolerance(large_sensor, at(F64(side), F64(side))))
  for y in 0..=side {
    for x in 0..=side { expect_answer(inverter, at(F64(x), F64(y))) }
  }
}

test "a crop refuses a pixel at a tolerance that its rounded solution misses" {
  (pixel, ideal) = (at(27.0, 0.0), at(-203.777181, -155.384857))
  sighting = Sighting { pixel, ray: large_sensor.normalize(ideal) }
  solution = rounded_solution(large_sensor, sighting, large_sensor, no_turn)
  expect (large_sensor.distort(solution) - pixel).length().is_near(4.5e-13, 1e-14)
  expect Inverter(large_sensor, 128, 128, 2.56e-13).undistort(pixel) == :refused(:no_convergence)
  expect (ideal_of(Inverter(large_sensor, 128, 128, 5.472e-12), pixel) - ideal).length() <= 1e-6
}

test "at a very fine tolerance, a pixel is answered if its rounded solution lands on it" {
  frame = Inverter(large_sensor, 5472, 3648, 1e-12)
  expect ideal_of(frame, at(480.0, 2910.0)) == at(379.22581271083317, 2958.5109784556894)
  expect_answer(frame, at(5383.0, 2439.0))
  expect_answer(Inverter(large_sensor, 500, 500, 1e-12), at(449.0, 436.0))

  small = Inverter(barrel, 640, 480, 1e-13)
  expect ideal_of(small, at(620.0, 160.0)) == at(679.9370680214935, 144.01678186093505)
  expect ideal_of(small, at(514.0, 216.0)) == at(524.4052832122171, 214.7127484685917)
}

test "the plain version rounds a solution as a solver with 50 digits does" {
  sighting = Sighting {
    pixel: at(449.0, 436.0),
    ray: large_sensor.normalize(at(329.8669, 363.6971)),
  }

  expect rounded_solution(large_sensor, sighting, large_sensor, no_turn)
    == at(329.86692390882877, 363.6971099193067)
}

test "any inverter answers at the finest tolerance that the rounded solution meets" (
  seed: Int,
  strength: Tangential,
) {
  var rng = random.new(seed)
  inverter = random_inverter(edit rng, strength)
  lens = inverter.calibration
  for _ in 0..10 {
    sighting = random_sighting(edit rng, inverter) else continue
    solution = rounded_solution(lens, sighting, lens, no_turn)
    tolerance = tolerance_met(inverter.project(solution), sighting.pixel) else continue
    expect_answer(Inverter(lens, inverter.width, inverter.height, tolerance), sighting.pixel)
  }
}

test "a tolerance that floats can't reach gives refusals, and never a miss" {
  inverter = Inverter(webcam, 752, 480, 1e-300)
  var refusals = 0
  for x in 0..100 {
    pixel = at(F64(x) * 7.1, 400.3)
    match inverter.undistort(pixel) {
      :ideal(ideal) => expect webcam.distort(ideal) == pixel
      :refused(reason) => {
        expect reason == :no_convergence
        refusals += 1
      }
    }
  }

  expect refusals > 0
}
