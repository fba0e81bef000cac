import math { tau }
import random { Rng }
import ./test/helpers/cameras {
  barrel, dented_lens, large_sensor, off_axis_lens, pinhole, rescaled, unit_camera,
}
import ./test/helpers/geometry { at, circle, is_inside, toward }
import ./test/helpers/plain_solution { Sighting, random_sighting, rounded_solution }
import ./test/helpers/random_cameras {
  Tangential, inverter_around_fold, lens_of_any_strength, random_inverter, random_lens,
}
import ./test/helpers/random_numbers { at_any_scale, within }
import ./test/helpers/rotations { no_turn }
import ./test/helpers/tolerances { finest_tolerance, tolerance_met }

// It folds at r = 2/3, which it sends to 4/9. That's 222.2 pixels from the principal point.
const strong_barrel = Calibration { ..pinhole, k1: -0.75 }

const webcam = Calibration {
  fx: 458.654,
  fy: 457.296,
  cx: 367.215,
  cy: 248.375,
  k1: -0.2834,
  k2: 0.074,
  p1: 0.0002,
  p2: -0.0011,
  k3: 0.001,
}

fn Inverter.ideal_of(self, pixel: Point) -> Point {
  match @undistort(pixel) {
    :ideal(ideal) => ideal
    :refused(reason) => panic("{pixel} was refused: {reason}")
  }
}

// Returns an inverter whose image holds every normalized point within `reach` of the center.
fn inverter_reaching(lens: Calibration, reach: F64) -> Inverter {
  focal = 1000.0 / reach
  Inverter(Calibration { ..lens, fx: focal, fy: 0.7 * focal, cx: 1100.0, cy: 800.0 }, 2200, 1600)
}

// Returns an inverter of a random size, whose image lies between two opposite corners that are in
// normalized coordinates.
fn inverter_between(edit rng: Rng, lens: Calibration, a: Point, b: Point) -> Inverter {
  (width, height) = (1 + rng.below(4000), 1 + rng.below(4000))
  (fx, fy) = (F64(width) / (a.x - b.x).abs(), F64(height) / (a.y - b.y).abs())
  camera = Calibration { ..lens, fx, fy, cx: -min(a.x, b.x) * fx, cy: -min(a.y, b.y) * fy }
  Inverter(camera, width, height)
}

fn Inverter.expect_answer(self, pixel: Point) {
  expect (@calibration.distort(@ideal_of(pixel)) - pixel).length() <= @tolerance
}

// Distorts a ring of ideal points, and expects each to be found again.
fn expect_ring_comes_back(lens: Calibration, radius: F64, count: Size) {
  ring = circle(radius, count)
  reach = ring.map(ray => lens.distort(ray).length()).max() else panic("the ring is empty")
  inverter = inverter_reaching(lens, reach)
  camera = inverter.calibration
  for ray in ring {
    pixel = camera.distort(camera.to_pixel(ray))
    ideal = inverter.ideal_of(pixel)
    expect (camera.distort(ideal) - pixel).length() <= 1e-6

    // Next to the fold, a point can move by the square root of the tolerance.
    expect (camera.normalize(ideal) - ray).length() <= 1e-3 * radius
  }
}

test "it agrees with answers worked out to 50 digits by another solver" {
  (pixel, ideal) = each(
    (at(0.0, 0.0), at(-128.6204398368788, -87.99693578455863)),
    (at(752.0, 0.0), at(893.7884919030587, -90.92566505224762)),
    (at(100.25, 400.5), at(55.75679634096289, 425.99374601177266)),
    (at(752.0, 480.0), at(893.1834455061022, 564.0213066267478)),
  )

  expect (Inverter(webcam, 752, 480, 1e-10).ideal_of(pixel) - ideal).length() < 1e-9
}

test "the principal point stays where it is" {
  expect Inverter(each(pinhole, strong_barrel), 640, 480).ideal_of(at(320.0, 240.0))
    == at(320.0, 240.0)
}

test "the tolerance is a millionth of a pixel if it's left out" {
  expect default_tolerance == 1e-6
  expect Inverter(webcam, 752, 480).tolerance == 1e-6
}

test "every point inside the fold is found again" (seed: Int, strength: Tangential) {
  var rng = random.new(seed)
  lens = random_lens(edit rng, strength)
  radius = min(inverter_reaching(lens, 1.0).fold_radius(), 3.0)
  for part in [0.3, 0.9, 0.999, 0.9999] { expect_ring_comes_back(lens, radius * part, 11) }
}

test "on any camera and at any tolerance, only the fold refuses a pixel of the image" (
  seed: Int,
  strength: Tangential,
) {
  var rng = random.new(seed)
  inverter = random_inverter(edit rng, strength)
  size = at(F64(inverter.width), F64(inverter.height))
  for _ in 0..50 {
    pixel = size * at(rng.float(), rng.float())
    if inverter.undistort(pixel) != :refused(:beyond_fold) { inverter.expect_answer(pixel) }
  }
}

test "on any camera and at any tolerance, the answers stop at the fold's outline" (
  seed: Int,
  strength: Tangential,
) {
  var rng = random.new(seed)
  inverter = inverter_around_fold(edit rng, strength) else return
  camera = inverter.calibration
  principal = at(camera.cx, camera.cy)
  outline = circle(inverter.fold_radius(), 1800).map(ray => camera.distort(camera.to_pixel(ray)))
  for i in 0..outline.size by 199 {
    for scale in [0.5, 0.999, 1.001, 1.05] {
      pixel = principal + (outline[i] - principal) * scale
      if is_inside(outline, pixel) {
        inverter.expect_answer(pixel)
      } else {
        expect inverter.undistort(pixel) == :refused(:beyond_fold)
      }
    }
  }
}

test "a pixel is answered whatever the sizes of the focal lengths and the coefficients" (
  seed: Int,
) {
  var rng = random.new(seed)
  lens = lens_of_any_strength(edit rng)

  // The focal length is the one that puts this ray's pixel 100 from the principal point.
  radius =
    min(Inverter(lens, 1, 1).fold_radius() * rng.float(), at_any_scale(edit rng, 1e-250, 1e25))
  ray = at(0.6, 0.8) * radius
  focal = 100.0 / lens.distort(ray).length()
  camera = Calibration { ..lens, fx: focal, fy: focal }
  Inverter(camera, 100, 100).expect_answer(camera.distort(camera.to_pixel(ray)))
}

test "a point is found even where the way from the center runs into the fold" {
  lens = each(off_axis_lens, Calibration { ..unit_camera, k1: 3.51, k2: -1.65, k3: 0.364, p2: 1.0 })
  radius = inverter_reaching(lens, 1.0).fold_radius()
  expect_ring_comes_back(lens, radius * each(0.99, 0.9999), 500)
}

test "a lens that never folds answers even where Newton's method can't start from the center" {
  // The first one's miss is too small to square. For the others, the first step is over 2^100 times
  // too long.
  camera = each(
    Calibration { ..pinhole, fx: 1e200, fy: 1e200 },
    Calibration { ..unit_camera, k1: 1e100 },
    Calibration { ..unit_camera, fx: 1e-100, fy: 1e-100, k1: 0.1 },
  )

  pixel = at(600.0, 400.0)
  expect (camera.distort(Inverter(camera, 640, 480).ideal_of(pixel)) - pixel).length() <= 1e-6
}

test "the image includes its edges, and nothing past them" {
  inverter = Inverter(pinhole, 640, 480)
  expect inverter.undistort(at(each(0.0, 640.0), each(0.0, 480.0))) is :ideal(_)
  for pixel in [at(-1e-9, 9.0), at(9.0, -1e-9), at(640.000001, 9.0), at(9.0, 480.000001)] {
    expect inverter.undistort(pixel) == :refused(:outside_image)
  }
}

test "a pixel that isn't finite is outside the image" {
  odd = each(F64.nan(), F64.infinity(), -F64.infinity())
  pixel = each(at(odd, 9.0), at(9.0, odd))
  expect Inverter(strong_barrel, 640, 480).undistort(pixel) == :refused(:outside_image)
}

test "a pixel is answered up to the fold, and refused past it" {
  inverter = Inverter(strong_barrel, 640, 480)
  expect inverter.fold_radius().is_near(2.0 / 3.0, 1e-15)
  for direction in circle(2000.0 / 9.0, 12) {
    expect inverter.undistort(at(320.0, 240.0) + direction * (1.0 - 1e-12)) is :ideal(_)
    expect inverter.undistort(at(320.0, 240.0) + direction * (1.0 + 1e-12))
      == :refused(:beyond_fold)
  }
}

test "a pixel is refused if its only solution is on the far side of the fold" {
  // This lens folds at r = 1, which it sends to 0.6, and then rises again.
  lens = Calibration { ..pinhole, fx: 100.0, fy: 100.0, k1: -0.5, k2: 0.1 }
  pixel = lens.distort(lens.to_pixel(at(2.0, 0.0)))
  expect Inverter(lens, 640, 480).undistort(pixel) == :refused(:beyond_fold)
}

test "a lens that only just fails to fold isn't flagged, and answers where it's almost flat" {
  inverter = Inverter(Calibration { ..barrel, k1: -0.5, k2: 0.1126 }, 640, 480)
  expect inverter.fold_radius() == F64.infinity() and not inverter.folds_before_corners
  expect (inverter.ideal_of(at(628.0, 240.0)) - at(883.30, 240.0)).length() <= 0.01
  expect (inverter.ideal_of(at(629.0, 240.0)) - at(956.92, 240.0)).length() <= 0.01
}

test "a lens that only just folds is flagged, and refuses what's past that" {
  inverter = Inverter(Calibration { ..barrel, k1: -0.5, k2: 0.1124 }, 640, 480)
  expect inverter.fold_radius().is_near(1.137863, 1e-6) and inverter.folds_before_corners
  expect inverter.undistort(at(each(628.0, 629.0), 240.0)) == :refused(:beyond_fold)
}

test "one fold radius holds in every direction, even on a side that never folds" {
  lens = Calibration { ..barrel, k1: -0.5, k2: 0.1126, p2: 0.001 }
  inverter = Inverter(lens, 640, 480)
  expect inverter.fold_radius().is_near(1.109470, 1e-6) and inverter.folds_before_corners

  (ideal, pixel) = (at(894.438, 240.0), at(630.0, 240.0))
  expect (lens.distort(ideal) - pixel).length() <= 1e-5
  expect inverter.project(ideal) == :refused(:beyond_fold)
  expect inverter.undistort(pixel) == :refused(:beyond_fold)
}

test "a lens that never folds has an infinite fold radius" {
  expect Inverter(webcam, 752, 480).fold_radius() == F64.infinity()
}

test "an ordinary lens reaches a tolerance of 2e-15 of the image's longer side, but not 1e-16" {
  (width, height) = each((500, 375), (1920, 1080), (3840, 2160), (16_000, 9000), (100, 4000))
  longer_side = F64(max(width, height))
  zoom = longer_side / 752.0
  camera = Calibration {
    ..webcam,
    fx: webcam.fx * zoom,
    fy: webcam.fy * zoom,
    cx: 0.49 * F64(width),
    cy: 0.52 * F64(height),
    k1: each(webcam.k1, 0.3),
  }

  pixels = List.filled_by(41 * 41, i => at(F64(i % 41 * width), F64(i / 41 * height)) / 40.0)
  fine = Inverter(camera, width, height, 2e-15 * longer_side)
  for pixel in pixels { fine.expect_answer(pixel) }

  too_fine = Inverter(camera, width, height, 1e-16 * longer_side)
  expect too_fine.undistort_all(pixels).has(:refused(:no_convergence))
}

test "a crop answers every whole-number pixel at the README's finest tolerance" {
  side = each(64, 128, 500)
  inverter =
    Inverter(large_sensor, side, side, finest_tolerance(large_sensor, at(F64(side), F64(side))))
  for y in 0..=side {
    for x in 0..=side { inverter.expect_answer(at(F64(x), F64(y))) }
  }
}

test "a crop refuses a pixel at a tolerance that its rounded solution misses" {
  (pixel, ideal) = (at(27.0, 0.0), at(-203.777181, -155.384857))
  sighting = Sighting { pixel, ray: large_sensor.normalize(ideal) }
  solution = rounded_solution(large_sensor, sighting, large_sensor, no_turn)
  expect (large_sensor.distort(solution) - pixel).length().is_near(4.5e-13, 1e-14)
  expect Inverter(large_sensor, 128, 128, 2.56e-13).undistort(pixel) == :refused(:no_convergence)
  expect (Inverter(large_sensor, 128, 128, 5.472e-12).ideal_of(pixel) - ideal).length() <= 1e-6
}

test "at a very fine tolerance, a pixel is answered if its rounded solution lands on it" {
  frame = Inverter(large_sensor, 5472, 3648, 1e-12)
  expect frame.ideal_of(at(480.0, 2910.0)) == at(379.22581271083317, 2958.5109784556894)
  frame.expect_answer(at(5383.0, 2439.0))
  Inverter(large_sensor, 500, 500, 1e-12).expect_answer(at(449.0, 436.0))

  small = Inverter(barrel, 640, 480, 1e-13)
  expect small.ideal_of(at(620.0, 160.0)) == at(679.9370680214935, 144.01678186093505)
  expect small.ideal_of(at(514.0, 216.0)) == at(524.4052832122171, 214.7127484685917)
}

test "the plain version rounds a solution as a solver with 50 digits does" {
  sighting = Sighting {
    pixel: at(449.0, 436.0),
    ray: large_sensor.normalize(at(329.8669, 363.6971)),
  }

  expect rounded_solution(large_sensor, sighting, large_sensor, no_turn)
    == at(329.86692390882877, 363.6971099193067)
}

test "any inverter answers at the finest tolerance that the rounded solution meets" (
  seed: Int,
  strength: Tangential,
) {
  var rng = random.new(seed)
  inverter = random_inverter(edit rng, strength)
  lens = inverter.calibration
  for _ in 0..10 {
    sighting = random_sighting(edit rng, inverter) else continue
    solution = rounded_solution(lens, sighting, lens, no_turn)
    tolerance = tolerance_met(inverter.project(solution), sighting.pixel) else continue
    Inverter { ..inverter, tolerance }.expect_answer(sighting.pixel)
  }
}

test "a tolerance that floats can't reach gives refusals, and never a miss" {
  inverter = Inverter(webcam, 752, 480, 1e-300)
  var refusals = 0
  for x in 0..100 {
    pixel = at(F64(x) * 7.1, 400.3)
    match inverter.undistort(pixel) {
      :ideal(ideal) => expect webcam.distort(ideal) == pixel
      :refused(reason) => {
        expect reason == :no_convergence
        refusals += 1
      }
    }
  }

  expect refusals > 0
}

test "a setup that makes no sense is rejected, with the reason" {
  for bad in [0.0, -1.0, F64.nan(), F64.infinity()] {
    expect Inverter(Calibration { ..pinhole, fx: bad }, 640, 480) fails :bad_focal_length
    expect Inverter(Calibration { ..pinhole, fy: bad }, 640, 480) fails :bad_focal_length
    expect Inverter(pinhole, 640, 480, bad) fails :bad_tolerance
  }

  for bad in [F64.nan(), -F64.infinity()] {
    expect Inverter(Calibration { ..pinhole, cx: bad }, 640, 480) fails :bad_principal_point
    expect Inverter(Calibration { ..pinhole, cy: bad }, 640, 480) fails :bad_principal_point
  }

  for bad in [F64.nan(), F64.infinity(), -1e101] {
    expect Inverter(Calibration { ..pinhole, k1: bad }, 640, 480) fails :bad_coefficient
    expect Inverter(Calibration { ..pinhole, k2: bad }, 640, 480) fails :bad_coefficient
    expect Inverter(Calibration { ..pinhole, k3: bad }, 640, 480) fails :bad_coefficient
    expect Inverter(Calibration { ..pinhole, p1: bad }, 640, 480) fails :bad_coefficient
    expect Inverter(Calibration { ..pinhole, p2: bad }, 640, 480) fails :bad_coefficient
  }

  expect Inverter(pinhole, 0, 480) fails :bad_image_size
  expect Inverter(pinhole, 640, 0) fails :bad_image_size
}

fn setup_message(camera: Calibration, width: Int, tolerance: F64) -> Text {
  _ = Inverter(camera, width, 480, tolerance) catch e { return "{e}" }
  panic("the setup was accepted")
}

test "a setup with several faults is rejected for the first, in words" {
  var camera = Calibration { ..barrel, fx: 0.0, cx: F64.nan(), k1: 1e101 }
  expect setup_message(camera, 0, 0.0) == "fx and fy must be finite and above 0"
  camera.fx = 500.0
  expect setup_message(camera, 0, 0.0) == "cx and cy must be finite"
  camera.cx = 320.0
  expect setup_message(camera, 0, 0.0) == "k1, k2, k3, p1 and p2 must be within 1e+100 of 0"
  camera.k1 = -0.3
  expect setup_message(camera, 0, 0.0) == "the image's width and height must be at least 1"
  expect setup_message(camera, 640, 0.0) == "the tolerance must be finite and above 0"
}

test "an image can be one pixel, with its principal point elsewhere" {
  expect Inverter(webcam, 1, 1).undistort(at(0.5, 0.5)) is :ideal(_)
}

test "a batch keeps each refusal in its pixel's place" {
  inverter = Inverter(strong_barrel, 640, 480)
  pixels = [at(0.0, 0.0), at(400.0, 200.0), at(F64.nan(), 5.0), at(320.0, 240.0), at(400.0, 200.0)]
  moved = inverter.undistort(at(400.0, 200.0))
  expect moved is :ideal(_)
  expect inverter.undistort_all(pixels)
    == [:refused(:beyond_fold), moved, :refused(:outside_image), :ideal(at(320.0, 240.0)), moved]

  expect inverter.undistort_all([]) == []
}

test "a lens is flagged just when its fold comes before the corners" {
  // The corners are 0.8 focal lengths out, which is where the fold lands if k1 is -25/108.
  expect Inverter(Calibration { ..pinhole, k1: -0.23149 }, 640, 480).folds_before_corners
  expect not Inverter(Calibration { ..pinhole, k1: -0.23148 }, 640, 480).folds_before_corners
  expect not Inverter(webcam, 752, 480).folds_before_corners
}

test "any one corner beyond the fold raises the flag" {
  // Only the farthest corner is over 222.2 pixels from the principal point.
  lens = Calibration { ..strong_barrel, cx: each(30.0, 170.0), cy: each(30.0, 170.0) }
  expect Inverter(lens, 200, 200).folds_before_corners
  expect not Inverter(Calibration { ..lens, cx: 100.0 }, 200, 200).folds_before_corners
}

test "tangential terms can bring the fold inside the corners" {
  lens = Calibration { ..pinhole, k1: -0.22 }
  expect not Inverter(lens, 640, 480).folds_before_corners
  expect Inverter(Calibration { ..lens, p1: each(0.01, -0.01) }, 640, 480).folds_before_corners
}

test "a fold that cuts an edge and no corner raises the flag" {
  // The fold's outline has a dent that reaches 3 pixels past the middle of the left edge.
  lens = Calibration { ..dented_lens, fx: 500.0, fy: 500.0, cx: 87.5, cy: 240.0 }
  inverter = Inverter(lens, 640, 480)
  expect inverter.undistort(at(each(0.0, 640.0), each(0.0, 480.0))) is :ideal(_)
  expect inverter.undistort(at(2.0, 240.0)) == :refused(:beyond_fold)
  expect inverter.folds_before_corners
}

test "an image is flagged just when the outline crosses it, at any place on any edge" (seed: Int) {
  var rng = random.new(seed)
  edge_angle = tau / 4.0 * F64(each(0..4))
  (inward, along) = (toward(edge_angle), toward(edge_angle + tau / 4.0))

  // Turning the tangential terms makes the dent point at the edge, a little aslant.
  angle = edge_angle + within(edit rng, 0.04)
  shape = each(dented_lens, off_axis_lens)
  q = toward(angle) * shape.p2
  scaled = rescaled(Calibration { ..shape, p1: q.y, p2: q.x }, rng.below(200) - 150)
  lens = Calibration { ..scaled, fx: 1.0, fy: 1.0 }
  radius = Inverter(lens, 1, 1).fold_radius()
  dent = List.filled_by(1000, i => lens.distort(toward(angle - 0.5 + F64(i) / 1000.0) * -radius))
  tip = dent.max_by(point => point.dot(inward)) else panic("the dent is empty")

  near = tip + along * (radius * at_any_scale(edit rng, 0.01, 0.2))
  far = tip - along * (radius * at_any_scale(edit rng, 0.01, 0.2)) + inward * radius
  hair = inward * (radius * 1e-6)
  expect inverter_between(edit rng, lens, near - hair, far).folds_before_corners
  expect not inverter_between(edit rng, lens, near + hair, far).folds_before_corners
}

test "an image is flagged just when some of it is refused" (seed: Int, strength: Tangential) {
  var rng = random.new(seed)
  lens = random_lens(edit rng, strength)
  inverter = inverter_reaching(lens, rng.float() + 0.01)
  var is_any_refused = false
  for column in 0..=10 {
    for row in 0..=10 {
      if inverter.undistort(at(F64(column) * 220.0, F64(row) * 160.0)) is :refused(reason) {
        expect reason == :beyond_fold
        is_any_refused = true
      }
    }
  }

  expect inverter.folds_before_corners == is_any_refused
}

test "any floats at all give a rejection, a refusal or a true answer" (
  lens: Calibration,
  pixel: Point,
) {
  camera = Calibration { ..lens, fx: lens.fx.abs(), fy: lens.fy.abs() }
  inverter = Inverter(camera, 640, 480) catch _ { return }
  expect inverter.fold_radius() > 0.0
  if inverter.undistort(pixel) is :ideal(ideal) {
    expect ideal.x.is_finite() and ideal.y.is_finite()
    expect (camera.distort(ideal) - pixel).length() <= 1e-6
  }
}

test "the center is answered at every extreme of the coefficients" {
  extremes = [0.0, 1e-320, -1e-320, 1e100, -1e100]
  lens = Calibration { ..pinhole, k1: each(extremes), k3: each(extremes), p1: each(extremes) }
  expect Inverter(lens, 640, 480).ideal_of(at(320.0, 240.0)) == at(320.0, 240.0)
}
