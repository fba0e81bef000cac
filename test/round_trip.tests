// What undistorting gives has to project back, through the same inverter, view or turned view.

import random { Rng }
import undistort { Calibration, Inverter, Matrix, Point, Projection, TurnedView, View }
import ./helpers/answers { lands_at }
import ./helpers/cameras { barrel, half_size_view, pincushion }
import ./helpers/geometry { at, toward }
import ./helpers/random_cameras { Tangential, ordinary_camera, random_camera }
import ./helpers/random_numbers { at_any_scale, within }
import ./helpers/rotations { pan, random_rotation }
import ./helpers/tolerances { finest_tolerance }

fn border_pixels(width: Size, height: Size) -> List<Point> {
  var pixels = List<Point>()
  for x in 0..=width { pixels.extend([at(F64(x), 0.0), at(F64(x), F64(height))]) }
  for y in 1..height { pixels.extend([at(0.0, F64(y)), at(F64(width), F64(y))]) }
  pixels
}

fn is_back(projection: Projection, pixel: Point, tolerance: F64) -> Bool {
  projection is :distorted(again) and (again - pixel).length() <= tolerance
}

fn comes_back(inverter: Inverter, pixel: Point) -> Bool {
  inverter.undistort(pixel) is :ideal(ideal)
    and is_back(inverter.project(ideal), pixel, inverter.tolerance)
}

fn comes_back_in_view(view: View, pixel: Point) -> Bool {
  view.undistort(pixel) is :ideal(position)
    and is_back(view.project(position), pixel, view.inverter.tolerance)
}

fn comes_back_turned(view: TurnedView, pixel: Point) -> Bool {
  view.undistort(pixel) is :ideal(position)
    and is_back(view.project(position), pixel, view.inverter.tolerance)
}

fn random_size(edit rng: Rng) -> Point {
  at(at_any_scale(edit rng, 1.0, 16_000.0).round(), at_any_scale(edit rng, 1.0, 16_000.0).round())
}

fn inverter_of(lens: Calibration, size: Point, tolerance: F64) -> Inverter {
  Inverter(lens, size.x.to_int_clamped(), size.y.to_int_clamped(), tolerance)
}

// The view's size plays no part in a round trip.
fn view_of(inverter: Inverter, camera: Calibration) -> View {
  View(inverter, camera.fx, camera.fy, camera.cx, camera.cy, 4, 3)
}

// Returns a coordinate that's on an edge, within the tolerance of one, or anywhere.
fn random_coordinate(edit rng: Rng, length: F64, tolerance: F64) -> F64 {
  gap = [0.0, min(tolerance, length), length][rng.below(3)] * rng.float()
  if rng.chance(0.5) { gap } else { length - gap }
}

// Expects pixels to come back through an inverter, a view and a turned view. The first is given
// this tolerance, and the others as much more as the README says that they need.
fn expect_round_trips(edit rng: Rng, lens: Calibration, size: Point, tolerance: F64) {
  focal = at(lens.fx, lens.fy) * at_any_scale(edit rng, 0.01, 100.0)
  center = at(within(edit rng, 1.0), within(edit rng, 1.0)) * at_any_scale(edit rng, 1.0, 1e4)
  offset = max(center.x.abs() * lens.fx / focal.x, center.y.abs() * lens.fy / focal.y)
  for_view = max(tolerance, 2e-15 * offset)
  for_turned = max(for_view, 2e-15 * max(lens.fx, lens.fy))
  camera = Calibration { fx: focal.x, fy: focal.y, cx: center.x, cy: center.y }
  rows = random_rotation(edit rng)

  inverter = inverter_of(lens, size, tolerance)
  view = view_of(inverter_of(lens, size, for_view), camera)
  turned = view_of(inverter_of(lens, size, for_turned), camera).turned(rows)

  // This one's tolerance is fine enough to tell which pixels are really behind the turned view.
  for_exact = max(1e-8, finest_tolerance(lens, size))
  exact = view_of(inverter_of(lens, size, for_exact), camera).turned(rows)
  for _ in 0..40 {
    pixel = at(
      random_coordinate(edit rng, size.x, tolerance),
      random_coordinate(edit rng, size.y, tolerance),
    )

    if inverter.undistort(pixel) == :refused(:beyond_fold) { continue }
    expect comes_back(inverter, pixel) and comes_back_in_view(view, pixel)
    expect comes_back_turned(turned, pixel) or exact.undistort(pixel) == :refused(:behind_view)
  }
}

test "a corner undistorts to its solution, and projects back" {
  (inverter, corner) = (Inverter(pincushion, 640, 480), at(0.0, 0.0))
  view = half_size_view(inverter)
  expect inverter.undistort(corner) is :ideal(ideal)
    and (ideal - at(17.329645, 12.997234)).length() <= 1e-5
  expect view.undistort(corner) is :ideal(position)
    and (position - at(8.664823, 6.498617)).length() <= 1e-5
  expect comes_back(inverter, corner) and comes_back_in_view(view, corner)
}

test "each whole-number pixel on the border projects back" {
  inverter = Inverter(pincushion, 640, 480, each(1e-9, 1e-6, 0.5))
  view = half_size_view(inverter)
  panned = view.turned(pan)
  pixels = border_pixels(640, 480)
  expect pixels.size == 2240
  expect pixels.count(pixel => comes_back(inverter, pixel)) == 2240
  expect pixels.count(pixel => comes_back_in_view(view, pixel)) == 2240
  expect pixels.count(pixel => comes_back_turned(panned, pixel)) == 2240
}

test "a loose tolerance doesn't widen the image, in either direction" {
  inverter = Inverter(pincushion, 640, 480, 0.5)
  expect inverter.project(at(11.6, 240.0)) == :refused(:outside_image)
  expect lands_at(inverter.project(at(11.8, 240.0)), 0.089973, 240.0)
  expect inverter.undistort(at(-0.1, 240.0)) == :refused(:outside_image)
}

test "on any camera, view and turned view, an answer projects back" (
  seed: Int,
  strength: Tangential,
) {
  var rng = random.new(seed)
  size = random_size(edit rng)
  lens = random_camera(edit rng, strength, size)
  expect_round_trips(edit rng, lens, size, at_any_scale(edit rng, 1e-7, 1e5))
}

test "on an ordinary lens, an answer projects back at the README's finest tolerance" (seed: Int) {
  var rng = random.new(seed)
  size = random_size(edit rng)
  inside = size * at(rng.float(), rng.float())
  away = at(within(edit rng, 1.0), within(edit rng, 1.0)) * at_any_scale(edit rng, 1.0, 1e9)
  lens = ordinary_camera(edit rng, size, each(inside, inside + away))
  expect_round_trips(edit rng, lens, size, finest_tolerance(lens, size))
}

test "an answer projects back where the fold crosses an edge" (seed: Int) {
  // The principal point is left of the image, so moving in from the left edge leads to the fold.
  var rng = random.new(seed)
  lens = Calibration { ..barrel, cx: -340.0 * rng.float(), cy: 0.0, p1: within(edit rng, 0.002) }
  inverter = Inverter(lens, 640, 480, at_any_scale(edit rng, 1e-9, 10.0))
  var crossing = 0.0
  for halvings in 0..60 {
    y = crossing + F64(256).ldexp(-halvings)
    if y <= 480.0 and inverter.undistort(at(0.0, y)) != :refused(:beyond_fold) { crossing = y }
  }

  for gap in [0.0, 1e-11, 1e-6] { expect comes_back(inverter, at(0.0, crossing - gap)) }

  // This is within rounding error of the fold, so it may be refused though the crossing isn't.
  beside = at(0.0, crossing - 1e-13)
  expect comes_back(inverter, beside) or inverter.undistort(beside) == :refused(:beyond_fold)
}

test "an answer projects back where the side of a turned view crosses an edge" (seed: Int) {
  // The view looks square to the axis, so its side is a line through the principal point.
  var rng = random.new(seed)
  (side, tolerance) = (toward(within(edit rng, 0.6)), at_any_scale(edit rng, 1e-6, 30.0))
  lens = Calibration { ..pincushion, k1: rng.float() }
  view = half_size_view(Inverter(lens, 640, 480, tolerance))
    .turned([[0.0, 0.0, 1.0], [side.x, side.y, 0.0], [-side.y, side.x, 0.0]])
  crossing = 240.0 - 320.0 * side.y / side.x
  for _ in 0..20 {
    pixel = at(0.0, crossing + within(edit rng, 0.9 * tolerance))
    expect view.undistort(pixel) is :refused(:behind_view | :outside_image)
      or comes_back_turned(view, pixel)
  }
}

test "an answer only moves if it didn't project back, and then does" (seed: Int) {
  // In an image that's wider, these pixels are far from any edge.
  var rng = random.new(seed)
  lens = Calibration { ..pincushion, k1: within(edit rng, 0.2) }
  tolerance = each(1e-300, 1e-13, 1e-6, 0.5)
  (view, wider) = (
    half_size_view(Inverter(lens, 640, 480, tolerance)),
    half_size_view(Inverter(lens, 700, 480, tolerance)),
  )
  (panned, wider_panned) = (view.turned(pan), wider.turned(pan))
  for _ in 0..10 {
    pixel = at(640.0, 240.0 + within(edit rng, 200.0))
    if wider.undistort(pixel) is :ideal(first) and view.undistort(pixel) != :ideal(first) {
      expect view.project(first) is :refused(_) and comes_back_in_view(view, pixel)
    }

    if wider_panned.undistort(pixel) is :ideal(first) and panned.undistort(pixel) != :ideal(first) {
      expect panned.project(first) is :refused(_) and comes_back_turned(panned, pixel)
    }
  }
}

test "an answer on an edge that projects back has the bits that it always had" {
  (inverter, pixel) = (Inverter(pincushion, 640, 480), at(640.0, 101.0))
  view = half_size_view(inverter)
  expect inverter.undistort(pixel) == :ideal(at(626.3320645244912, 106.93700947217414))
  expect view.undistort(pixel) == :ideal(at(313.1660322622456, 53.46850473608707))
  expect view.turned(pan).undistort(pixel) == :ideal(at(228.08330722597003, 61.203010886770485))
}

test "a pixel keeps its answer if the whole image is just behind a turned view" {
  // The view's side is a pixel left of the image, and the answer lands just past that.
  lens = Calibration { ..pincushion, k1: 0.0, cx: -2.0 }
  view = half_size_view(Inverter(lens, 640, 480, 10.0))
    .turned([[0.002, 0.0, 1.0], [0.0, 1.0, 0.0], [-1.0, 0.0, 0.002]])
  expect view.undistort(at(0.0, 240.0)) is :ideal(position)
    and view.project(position) == :refused(:outside_image)
}
