import random
import ./test/helpers/answers { is_at, lands_at }
import ./test/helpers/cameras { barrel_inverter, half_size_view }
import ./test/helpers/geometry { at }
import ./test/helpers/plain_solution { random_sighting, rounded_solution }
import ./test/helpers/random_cameras { Tangential, random_camera }
import ./test/helpers/random_numbers { at_any_scale, within }
import ./test/helpers/rotations { no_turn }
import ./test/helpers/tolerances { tolerance_met }

test "a view's numbers can be read back" {
  view = View(barrel_inverter(), fx: 1.0, fy: 2.0, cx: -3.0, cy: 4.0, width: 5, height: 6)
  expect view.camera == Calibration { fx: 1.0, fy: 2.0, cx: -3.0, cy: 4.0 }
  expect (view.width, view.height) == (5, 6)
}

test "a view that makes no sense is rejected, with the reason" {
  inverter = barrel_inverter()
  for bad in [0.0, -1.0, F64.nan(), F64.infinity()] {
    expect View(inverter, bad, 1.0, 0.0, 0.0, 1, 1) fails :bad_focal_length
    expect View(inverter, 1.0, bad, 0.0, 0.0, 1, 1) fails :bad_focal_length
  }

  for bad in [F64.nan(), -F64.infinity()] {
    expect View(inverter, 1.0, 1.0, bad, 0.0, 1, 1) fails :bad_principal_point
    expect View(inverter, 1.0, 1.0, 0.0, bad, 1, 1) fails :bad_principal_point
  }

  expect View(inverter, 1.0, 1.0, 0.0, 0.0, 0, 1) fails :bad_image_size
  expect View(inverter, 1.0, 1.0, 0.0, 0.0, 1, -1) fails :bad_image_size
}

test "a view undistorts to its own positions, even outside its rectangle" {
  view = half_size_view()
  pixels = [at(508.0, 334.0), at(624.6875, 138.4375), at(0.0, 0.0), at(-1.0, 240.0)]
  outcomes = view.undistort_all(pixels)
  expect is_at(outcomes[0], 260.0, 170.0)
  expect is_at(outcomes[1], 347.5, 57.5)
  expect outcomes[2..] == [:refused(:beyond_fold), :refused(:outside_image)]
  expect view.undistort_all([]) == []
}

test "a view projects its own positions, even outside its rectangle" {
  view = half_size_view()
  expect lands_at(view.project(at(347.5, 57.5)), 624.6875, 138.4375)
  expect view.project(at(610.0, 120.0)) == :refused(:beyond_fold)
  expect view.project(at(160.0, 270.0)) == :refused(:outside_image)
  expect view.project(at(each(F64.nan(), F64.infinity()), 120.0)) == :refused(:outside_image)
}

test "a pixel is refused if the view's positions are too coarse to reach the tolerance" {
  // Floats near 160 are 3e-14 apart, which this view makes 0.014 distorted pixels.
  view = View(barrel_inverter(), 1e-9, 1e-9, 160.0, 120.0, 320, 240)
  expect view.undistort(at(508.0, 334.0)) == :refused(:no_convergence)
}

test "any view refuses what its inverter does, and counts the tolerance in distorted pixels" (
  seed: Int,
  strength: Tangential,
) {
  var rng = random.new(seed)
  size = at(640.0, 480.0)
  tolerance = at_any_scale(edit rng, 1e-6, 1.0)
  inverter = Inverter(random_camera(edit rng, strength, size), 640, 480, tolerance)
  (fx, fy) = (at_any_scale(edit rng, 1.0, 1e9), at_any_scale(edit rng, 1.0, 1e9))
  view = View(inverter, fx, fy, within(edit rng, 500.0), within(edit rng, 500.0), 320, 240)
  for _ in 0..20 {
    pixel = size * at(rng.float() * 1.1, rng.float())
    match view.undistort(pixel) {
      :ideal(position) => {
        ray = view.camera.normalize(position)
        expect ray.length() <= inverter.fold_radius()
        expect (inverter.calibration.distort_ray(ray) - pixel).length() <= tolerance
      }
      :refused(reason) => expect inverter.undistort(pixel) == :refused(reason)
    }
  }
}

test "any view answers at the finest tolerance that the rounded solution meets" (
  seed: Int,
  strength: Tangential,
) {
  var rng = random.new(seed)
  lens = random_camera(edit rng, strength, at(640.0, 480.0))
  (fx, fy) = (at_any_scale(edit rng, 1.0, 1e9), at_any_scale(edit rng, 1.0, 1e9))
  (cx, cy) = (within(edit rng, 500.0), within(edit rng, 500.0))
  view = View(Inverter(lens, 640, 480), fx, fy, cx, cy, 320, 240)
  for _ in 0..10 {
    sighting = random_sighting(edit rng, view.inverter) else continue
    solution = rounded_solution(lens, sighting, view.camera, no_turn)
    tolerance = tolerance_met(view.project(solution), sighting.pixel) else continue
    finest = View { ..view, inverter: Inverter(lens, 640, 480, tolerance) }
    expect finest.undistort(sighting.pixel) is :ideal(_)
  }
}

test "a table holds the projections of the pixel centers, row by row" {
  entries = View(barrel_inverter(), 2.5, 2.0, 0.5, 0.5, 4, 2).resampling_table()
  expect entries.size == 8
  expect lands_at(entries[0], 320.0, 240.0) and lands_at(entries[1], 510.4, 240.0)
  expect entries[2..4] == [:refused(:outside_image), :refused(:beyond_fold)]
  expect lands_at(entries[4], 320.0, 471.25) and lands_at(entries[5], 495.4, 459.25)
  expect lands_at(entries[6], 613.2, 423.25) and entries[7] == :refused(:beyond_fold)
}

test "a view that's too large for a table still projects" {
  (width, height) = each(
    (20_000, 20_000),
    (100_000_001, 1),
    (17, 5_882_353),  // One too many
    (Int.max_value(), Int.max_value()),
  )

  view = View(barrel_inverter(), 250.0, 250.0, 160.0, 120.0, width, height)
  expect view.resampling_table() fails :too_many_entries
  expect lands_at(view.project(at(260.0, 170.0)), 508.0, 334.0)
}

test "a table that's too large says what the limit is" {
  _ = View { ..half_size_view(), width: 20_000, height: 20_000 }.resampling_table() catch e {
    expect "{e}" == "a table can't have over 100,000,000 entries"
    return
  }

  panic("the table was made")
}
