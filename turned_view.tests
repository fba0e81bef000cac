import random { Rng }
import ./test/helpers/answers { is_at, lands_at }
import ./test/helpers/cameras { barrel, barrel_inverter, half_size_view }
import ./test/helpers/geometry { at }
import ./test/helpers/plain_solution { random_sighting, rounded_solution }
import ./test/helpers/random_cameras { Tangential, random_camera }
import ./test/helpers/random_numbers { at_any_scale, within }
import ./test/helpers/rotations { no_turn, pan, random_rotation }
import ./test/helpers/tolerances { tolerance_met }
import ./view { View }

const rounded_pan: Matrix = [[0.9848, 0.0, -0.1736], [0.0, 1.0, 0.0], [0.1736, 0.0, 0.9848]]

const roll: Matrix = [[0.0, 1.0, 0.0], [-1.0, 0.0, 0.0], [0.0, 0.0, 1.0]]

const oblique: Matrix = [[0.9584, -0.096, 0.2688], [0.2112, 0.872, -0.4416], [-0.192, 0.48, 0.856]]

const to_the_right: Matrix = [[0.0, 0.0, -1.0], [0.0, 1.0, 0.0], [1.0, 0.0, 0.0]]

const backward: Matrix = [[-1.0, 0.0, 0.0], [0.0, 1.0, 0.0], [0.0, 0.0, -1.0]]

fn random_view(edit rng: Rng, strength: Tangential, tolerance: F64) -> View {
  inverter = Inverter(random_camera(edit rng, strength, at(640.0, 480.0)), 640, 480, tolerance)
  (fx, fy) = (at_any_scale(edit rng, 1.0, 1e4), at_any_scale(edit rng, 1.0, 1e4))
  View(inverter, fx, fy, within(edit rng, 500.0), within(edit rng, 500.0), 7, 5)
}

// The plain version: it follows the matrix forward, and needs no inverse.
fn seen_from(view: TurnedView, point: Point3) -> Point3 {
  parts = view.rotation.map(row => row[0] * point.x + row[1] * point.y + row[2] * point.z)
  Point3 { x: parts[0], y: parts[1], z: parts[2] }
}

test "a turned view keeps the view's numbers, and its matrix as it was given" {
  view = half_size_view()
  turned = view.turned(rounded_pan)
  expect turned.inverter == view.inverter and turned.camera == view.camera
  expect (turned.width, turned.height) == (320, 240)
  expect turned.rotation == rounded_pan
}

test "turning again replaces the matrix" {
  turned = half_size_view().turned(pan).turned(roll)
  expect turned.rotation == roll
  expect turned == half_size_view().turned(roll)
}

test "a pan of 6 degrees is accepted at four places, and rejected at three" {
  _ = half_size_view().turned([[0.9945, 0.0, -0.1045], [0.0, 1.0, 0.0], [0.1045, 0.0, 0.9945]])
  three_places: Matrix = [[0.995, 0.0, -0.105], [0.0, 1.0, 0.0], [0.105, 0.0, 0.995]]
  expect half_size_view().turned(three_places) fails :not_orthonormal
}

test "neither a view nor a turned one can be turned by a mirror" {
  mirror = [pan[1], pan[0], pan[2]]
  expect half_size_view().turned(mirror) fails :mirrored
  expect half_size_view().turned(pan).turned(mirror) fails :mirrored
}

fn turning_message(rows: Matrix) -> Text {
  _ = half_size_view().turned(rows) catch e { return "{e}" }
  panic("the matrix was accepted")
}

test "a matrix with several faults is rejected for the first, in words" {
  var rows: Matrix = [[-2.0, 0.0, 0.0], [0.0, 1.0, 0.0], [0.0, 0.0, F64.nan()]]
  expect turning_message(rows) == "the matrix's entries must be finite"
  rows[2][2] = 1.0
  expect turning_message(rows)
    == "the matrix times its transpose must be within 0.001 of the identity"
  rows[0][0] = -1.0
  expect turning_message(rows) == "the matrix's determinant must be above 0"
}

test "a panned view projects to the right, and the first view stays as it was" {
  view = half_size_view()
  panned = view.turned(pan)
  expect lands_at(panned.project(at(160.0, 120.0)), 462.111545, 240.0)
  expect lands_at(panned.project(at(100.0, 150.0)), 344.027566, 298.131208)
  expect lands_at(view.project(at(160.0, 120.0)), 320.0, 240.0)
}

test "a view that's turned twice projects by the second matrix alone" {
  expect lands_at(half_size_view().turned(pan).turned(roll).project(at(210.0, 20.0)), 508.0, 334.0)
}

test "a view that's turned about all three axes projects" {
  view = half_size_view().turned(oblique)
  expect lands_at(view.project(at(210.0, 20.0)), 281.167792, 291.287822)
  expect view.project(at(160.0, 120.0)) == :refused(:outside_image)
}

test "a turned view projects nothing from behind the camera or beyond the fold" {
  expect half_size_view().turned(backward).project(at(160.0, 120.0)) == :refused(:behind_camera)

  // These look 90, 60 and 22 degrees to the right of the camera's axis.
  view = half_size_view().turned(to_the_right)
  expect view.project(at(160.0, 120.0)) == :refused(:behind_camera)
  expect view.project(at(16.0, 120.0)) == :refused(:beyond_fold)
  expect lands_at(view.project(at(-465.0, 245.0)), 508.0, 334.0)
}

test "a position is outside the image if it isn't finite, or its direction overflows" {
  view = View(barrel_inverter(), 0.5, 0.5, 0.0, 0.0, 1, 1).turned(each(no_turn, oblique, backward))
  odd = each(F64.nan(), F64.infinity(), -F64.infinity(), F64.max_value())
  expect view.project(at(odd, 0.0)) == :refused(:outside_image)
  expect view.project(at(0.0, odd)) == :refused(:outside_image)
}

test "the position at which any turned view sees a point projects as the point does" (
  seed: Int,
  strength: Tangential,
) {
  var rng = random.new(seed)
  view = random_view(edit rng, strength, 1e-6).turned(random_rotation(edit rng))
  for _ in 0..50 {
    reach = at_any_scale(edit rng, 0.01, 3.0)
    z = if rng.chance(0.8) { 1.0 } else { -1.0 }
    point = Point3 { x: within(edit rng, reach), y: within(edit rng, reach), z }
    seen = seen_from(view, point)
    if seen.z <= 0.0 { continue }

    projected = view.project(view.camera.to_pixel(at(seen.x, seen.y) / seen.z))
    match view.inverter.project_point(point) {
      :distorted(pixel) => expect lands_at(projected, pixel.x, pixel.y)
      :refused(reason) => expect projected == :refused(reason)
    }
  }
}

test "a panned view's table holds its pixel centers, row by row" {
  entries = View(barrel_inverter(), 5.0, 4.0, 1.5, 0.5, 3, 2).turned(pan).resampling_table()
  expected = [
    at(363.209619, 240.0),
    at(462.111545, 240.0),
    at(559.711255, 240.0),
    at(362.422985, 360.519845),
    at(459.144558, 364.236213),
    at(553.721514, 363.793175),
  ]

  expect entries.size == 6
  for i, pixel in expected { expect lands_at(entries[i], pixel.x, pixel.y) }
}

test "a turned view's table has the same limit" {
  (width, height) = each((17, 5_882_353), (Int.max_value(), Int.max_value()))
  view = View(barrel_inverter(), 250.0, 250.0, 160.0, 120.0, width, height).turned(pan)
  expect view.resampling_table() fails :too_many_entries
}

test "a fitted view turns like any other, and may then have blanks" {
  filled = barrel_inverter().fit_view(64, 48, :filled)
  expect filled.turned(no_turn).resampling_table() == filled.resampling_table()

  panned = filled.turned(pan)
  expect panned.camera == filled.camera
  expect panned.resampling_table().any(entry => entry is :refused(_))
}

test "a panned view undistorts a list to its own positions, even outside its rectangle" {
  view = half_size_view().turned(pan)
  outcomes =
    view.undistort_all([at(320.0, 240.0), at(508.0, 334.0), at(132.0, 334.0), at(-1.0, 240.0)])
  expect outcomes.size == 4
  expect is_at(outcomes[0], 87.083333, 120.0)
  expect is_at(outcomes[1], 184.253731, 166.641791)
  expect is_at(outcomes[2], -35.754717, 178.962264)
  expect outcomes[3] == :refused(:outside_image)
  expect view.undistort_all([]) == []
}

test "a view that's turned twice undistorts by the second matrix alone" {
  expect is_at(half_size_view().turned(pan).turned(roll).undistort(at(508.0, 334.0)), 210.0, 20.0)
}

test "a view that's turned about all three axes undistorts" {
  expect is_at(half_size_view().turned(oblique).undistort(at(508.0, 334.0)), 340.804388, 67.806216)
}

test "a pixel that's behind the view, or square to its side, has no position" {
  view = half_size_view().turned(to_the_right)
  expect is_at(view.undistort(at(508.0, 334.0)), -465.0, 245.0)
  expect view.undistort(at(132.0, 334.0)) == :refused(:behind_view)
  expect view.undistort(at(320.0, each(240.0, 100.0))) == :refused(:behind_view)
}

test "an inverter's refusals come before being behind the view" {
  pixels = [at(-1.0, 240.0), at(F64.nan(), 240.0), at(0.0, 0.0), at(508.0, 334.0)]
  expect half_size_view().turned(backward).undistort_all(pixels) == [
    :refused(:outside_image),
    :refused(:outside_image),
    :refused(:beyond_fold),
    :refused(:behind_view),
  ]
}

test "a pixel that's just in front of the view is answered, however loose the tolerance" {
  // The axis is within the tolerance of this pixel, but it's square to the view's side.
  view = half_size_view(Inverter(barrel, 640, 480, 100.0))
  turned = view.turned(to_the_right)
  expect turned.undistort(at(321.0, 240.0)) is :ideal(position)
    and lands_at(turned.project(position), 321.0, 240.0)
}

test "a pixel that's just behind the view gets a position if the tolerance reaches the front" {
  // The view's side crosses the middle row at (8.28125, 240).
  rows: Matrix = [[0.6, 0.0, -0.8], [0.0, 1.0, 0.0], [0.8, 0.0, 0.6]]
  pixel = at(8.28, 240.0)
  expect half_size_view().turned(rows).undistort(pixel) == :refused(:behind_view)

  loose = half_size_view(Inverter(barrel, 640, 480, 0.5)).turned(rows)
  expect loose.undistort(pixel) is :ideal(position)
    and loose.project(position) is :distorted(again)
    and (again - pixel).length() <= 0.5
}

test "a pixel is refused if a turned view's positions are too coarse to reach the tolerance" {
  view = View(barrel_inverter(), 1e-9, 1e-9, 160.0, 120.0, 320, 240).turned(pan)
  expect view.undistort(at(508.0, 334.0)) == :refused(:no_convergence)
}

test "any turned view answers each pixel that's in front of it, to within the tolerance" (
  seed: Int,
  strength: Tangential,
) {
  var rng = random.new(seed)
  tolerance = at_any_scale(edit rng, 1e-6, 100.0)
  view = random_view(edit rng, strength, tolerance).turned(random_rotation(edit rng))
  lens = view.inverter.calibration
  exact = Inverter(lens, 640, 480, 1e-9)
  for _ in 0..50 {
    // In the middle of the image, even a pixel that's just behind the view projects back if it gets
    // a position. test/round_trip.tests tries the edges.
    pixel = at(320.0 + within(edit rng, 219.0), 240.0 + within(edit rng, 139.0))
    outcome = view.undistort(pixel)
    :ideal(ideal) = exact.undistort(pixel) else {
      expect outcome == :refused(:beyond_fold)
      continue
    }

    ray = lens.normalize(ideal)
    match outcome {
      :ideal(position) =>
        expect view.project(position) is :distorted(again) and (again - pixel).length() <= tolerance
      :refused(reason) => {
        expect reason == :behind_view
        expect seen_from(view, Point3 { x: ray.x, y: ray.y, z: 1.0 }).z <= 0.0
      }
    }
  }
}

test "any turned view answers at the finest tolerance that the rounded solution meets" (
  seed: Int,
  strength: Tangential,
) {
  var rng = random.new(seed)
  view = random_view(edit rng, strength, 1e-6).turned(random_rotation(edit rng))
  lens = view.inverter.calibration
  for _ in 0..10 {
    sighting = random_sighting(edit rng, view.inverter) else continue
    solution = rounded_solution(lens, sighting, view.camera, view.rotation)
    tolerance = tolerance_met(view.project(solution), sighting.pixel) else continue
    finest = TurnedView { ..view, inverter: Inverter(lens, 640, 480, tolerance) }
    expect finest.undistort(sighting.pixel) is :ideal(_)
  }
}

test "turning by the identity changes no position" {
  (view, pixel) = (half_size_view(), at(each(100.0, 320.0, 508.0), each(150.0, 240.0, 334.0)))
  expect view.undistort(pixel) is :ideal(position)
    and view.turned(no_turn).undistort(pixel) == :ideal(position)
}

test "a ray's -0 doesn't reach a turned view's position" {
  // A focal length this long takes the restart, whose ray keeps the pixel's sign.
  lens = Calibration { fx: 1e200, fy: 1e200, cx: 0.0, cy: 240.0 }
  view = View(Inverter(lens, 640, 480), 1e200, 1e200, -0.0, 240.0, 640, 480)
  turned = view.turned([[1.0, -0.0, -0.0], [0.0, 1.0, 0.0], [0.0, 0.0, 1.0]])
  expect turned.undistort(at(-0.0, 400.0)) is :ideal(position) and position.x.bits() == 0
}

test "a turned view's refusals say why" {
  expect TurnedRefusal.all.map(reason => "{reason}") == [
    "the pixel is outside the image",
    "the pixel is beyond the radius where the lens model folds back",
    "no point was found that lands within the tolerance",
    "the pixel is behind the view",
  ]
}
