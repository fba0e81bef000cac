import math { tau }
import random { Rng }
import ./point { Point3 }
import ./test/helpers/cameras {
  barrel, barrel_inverter, dented_lens, half_size_view, off_axis_lens, pinhole, rescaled,
}
import ./test/helpers/geometry { at, toward }
import ./test/helpers/random_cameras { Tangential, lens_of_any_strength, random_lens }
import ./test/helpers/random_numbers { at_any_scale }

const off_center = Calibration { fx: 500.0, fy: 400.0, cx: 300.0, cy: 200.0 }

const action_camera = Calibration {
  fx: 870.0,
  fy: 872.0,
  cx: 958.0,
  cy: 545.0,
  k1: -0.26,
  k2: 0.095,
  p1: 0.0003,
  p2: -0.0002,
  k3: -0.018,
}

fn scale_of(view: View) -> F64 {
  lens = view.inverter.calibration
  scale = view.camera.fx / lens.fx
  expect (view.camera.fy / lens.fy).is_near(scale, scale * 1e-15)
  scale
}

fn expect_filled_scale(inverter: Inverter, width: Int, height: Int, best: F64) {
  expect best <= scale_of(inverter.fit_view(width, height, :filled)) <= best * 1.001
}

fn expect_whole_scale(inverter: Inverter, width: Int, height: Int, best: F64) {
  expect best * 0.999 <= scale_of(inverter.fit_view(width, height, :whole)) <= best
}

fn zoomed(view: View, factor: F64) -> View {
  Calibration { fx, fy, cx, cy, .. } = view.camera
  View(view.inverter, fx * factor, fy * factor, cx, cy, view.width, view.height)
}

// Returns an inverter with a wide or a narrow view, whose principal point is anywhere in its image.
fn inverter_to_fit(edit rng: Rng, lens: Calibration) -> Inverter {
  (width, height) = (500 + rng.below(1500), 500 + rng.below(1500))
  fx = at_any_scale(edit rng, 200.0, 3000.0)
  camera = Calibration {
    ..lens,
    fx,
    fy: fx * at_any_scale(edit rng, 0.5, 2.0),
    cx: F64(width) * (0.02 + 0.96 * rng.float()),
    cy: F64(height) * (0.02 + 0.96 * rng.float()),
  }

  Inverter(camera, width, height, 1e-9)
}

// Returns points on the edges of a rectangle, corners included, from each of the four in turn.
fn around(width: Int, height: Int, steps: Size) -> List<Point> {
  var points = List<Point>()
  for step in 0..=steps {
    part = F64(step) / F64(steps)
    for point in [at(part, 0.0), at(part, 1.0), at(0.0, part), at(1.0, part)] {
      points.push(point * at(F64(width), F64(height)))
    }
  }

  points
}

// The plain version: it tries positions along the edges, and a grid of them inside.
fn has_blank(view: View) -> Bool {
  size = at(F64(view.width), F64(view.height))
  grid = List.filled_by(121, i => at(F64(i % 11), F64(i / 11)) / 10.0 * size)
  (around(view.width, view.height, 400) + grid).any(point => view.project(point) is :refused(_))
}

// The plain version: it walks around the image's edges and around the fold, and closes in on each
// place where they meet.
fn outermost_rays(inverter: Inverter) -> List<Point> {
  var rays = List<Point>()
  pixels = around(inverter.width, inverter.height, 50)
  for i in 4..pixels.size { walk(inverter, pixels[i - 4], pixels[i], edit rays) }

  radius = inverter.fold_radius() * (1.0 - 1e-12)
  for step in 0..2000 {
    (from, to) = (tau * F64(step) / 2000.0, tau * F64(step + 1) / 2000.0)
    was_seen = sees(inverter, toward(from) * radius)
    if was_seen { rays.push(toward(from) * radius) }
    if sees(inverter, toward(to) * radius) != was_seen {
      angle = bisection.last_where(from, to, a => sees(inverter, toward(a) * radius) == was_seen)
      rays.push(toward(angle) * radius)
    }
  }

  rays
}

// Adds the rays between two pixels. Where the model is almost flat, one pixel spans many rays, so
// it halves the way until they're close together.
fn walk(inverter: Inverter, from: Point, to: Point, edit rays: List<Point>) {
  ends = [from, to].filter_map(pixel => ray_of(inverter, pixel))
  rays.extend(ends)
  if ends.is_empty() or (to - from).length() < 1e-3 { return }
  if ends.size == 2 and (ends[0] - ends[1]).length() < 0.01 * ends[0].length() { return }

  walk(inverter, from, (from + to) / 2.0, edit rays)
  walk(inverter, (from + to) / 2.0, to, edit rays)
}

fn ray_of(inverter: Inverter, pixel: Point) -> Point? {
  :ideal(ideal) = inverter.undistort(pixel) else return none
  inverter.calibration.normalize(ideal)
}

fn sees(inverter: Inverter, ray: Point) -> Bool {
  inverter.project_point(Point3 { x: ray.x, y: ray.y, z: 1.0 }) is :distorted(_)
}

fn holds(view: View, ray: Point) -> Bool {
  position = view.camera.to_pixel(ray)
  0.0 <= position.x <= F64(view.width) and 0.0 <= position.y <= F64(view.height)
}

fn expect_best_fits(inverter: Inverter, width: Int, height: Int) {
  filled = inverter.fit_view(width, height, :filled)
  expect not has_blank(filled)
  expect has_blank(zoomed(filled, 1.0 / 1.001))

  whole = inverter.fit_view(width, height, :whole)
  narrower = zoomed(whole, 1.0 / 0.999)
  rays = outermost_rays(inverter)
  expect rays.all(ray => holds(whole, ray))
  expect not rays.all(ray => holds(narrower, ray))
}

test "a whole view reaches to where the fold meets the edges, or to the edges' middles" {
  (k1, best) = each((-0.3, 0.666667), (0.2, 1.042407))
  expect_whole_scale(Inverter(Calibration { ..barrel, k1 }, 640, 480), 640, 480, best)
}

test "a filled view is held in by the middles of its edges, by the fold or by its corners" {
  (k1, best) = each((-0.3, 0.917976), (-0.5, 0.979796), (0.2, 1.104857))
  expect_filled_scale(Inverter(Calibration { ..barrel, k1 }, 640, 480), 640, 480, best)
}

test "a view of another shape keeps the principal point's fractions, and isn't stretched" {
  inverter = Inverter(off_center, 640, 480)
  view = inverter.fit_view(320, 320, each(Fit.all))
  expect view.camera.cx.is_near(150.0, 1e-5) and view.camera.cy.is_near(133.33333, 1e-5)
  expect (view.width, view.height) == (320, 320)
  expect_filled_scale(inverter, 320, 320, 0.666667)
  expect_whole_scale(inverter, 320, 320, 0.5)
}

test "a flagged calibration is fitted like any other, whatever the tolerance" {
  inverter = Inverter(action_camera, 1920, 1080)
  expect inverter.folds_before_corners
  expect_filled_scale(inverter, 1920, 1080, 0.898146)
  expect_whole_scale(inverter, 1920, 1080, 0.653303)

  kind = each(Fit.all)
  other = Inverter(action_camera, 1920, 1080, each(0.5, 1e-300))
  expect other.fit_view(1920, 1080, kind).camera == inverter.fit_view(1920, 1080, kind).camera
}

test "the action camera's filled table has no refusal" {
  view = Inverter(action_camera, 1920, 1080).fit_view(1920, 1080, :filled)
  expect view.resampling_table().count(entry => entry is :distorted(_)) == 2_073_600
}

test "a filled view has no blank, a whole one cuts off no ray, and neither has 0.1% to spare" (
  seed: Int,
  strength: Tangential,
) {
  var rng = random.new(seed)
  lens = random_lens(edit rng, strength)
  inverter = inverter_to_fit(edit rng, lens)
  expect_best_fits(inverter, 500 + rng.below(1500), 500 + rng.below(1500))
}

test "both fits are as good when the fold's outline has a dent, whichever way it points" (
  seed: Int,
) {
  var rng = random.new(seed)
  shape = if rng.chance(0.5) { dented_lens } else { off_axis_lens }
  q = toward(tau * rng.float()) * shape.p2
  inverter = inverter_to_fit(edit rng, Calibration { ..shape, p1: q.y, p2: q.x })
  expect_best_fits(inverter, 500 + rng.below(1500), 500 + rng.below(1500))
}

test "a whole view reaches a bulge of rays that lands on just a few pixels" {
  lens = Calibration { ..dented_lens, fx: 460.0, fy: 844.6, cx: 1253.2, cy: 125.2, p1: -0.00417 }
  expect_best_fits(Inverter(lens, 1640, 1329, 1e-9), 1152, 1750)
}

test "the scale is the same in any units" {
  inverter = Inverter(rescaled(action_camera, each(-160, -50, 50)), 1920, 1080)
  expect_filled_scale(inverter, 1920, 1080, 0.898146)
  expect_whole_scale(inverter, 1920, 1080, 0.653303)
}

test "fitting needs a size" {
  (width, height) = each((0, 480), (640, 0), (-1, -1))
  expect barrel_inverter().fit_view(width, height, each(Fit.all)) fails :bad_image_size
}

test "fitting needs the principal point strictly inside the image, and a given view doesn't" {
  (cx, cy) = each((0.0, 240.0), (640.0, 240.0), (320.0, 0.0), (320.0, 480.0), (-5.0, 240.0))
  inverter = Inverter(Calibration { ..barrel, cx, cy }, 640, 480)
  expect inverter.fit_view(640, 480, each(Fit.all)) fails :principal_point_not_inside

  view = half_size_view(inverter)
  expect view.undistort(at(cx.abs(), cy)) is :ideal(_)
}

test "fitting fails if floats can't hold the view" {
  (camera, width, height) = each(
    // A focal length would overflow.
    (Calibration { ..pinhole, fx: 1e308, fy: 1e308 }, 6400, 4800),
    (Calibration { ..barrel, fx: 1e-300, fy: 1e300 }, 6_400_000_000_000, 4_800_000_000_000),
    // The principal point would round to the view's edge.
    (Calibration { ..pinhole, cx: 5e-324 }, 64, 48),
  )

  inverter = Inverter(camera, 640, 480)
  expect inverter.fit_view(width, height, each(Fit.all)) fails :out_of_float_range
}

fn fit_message(camera: Calibration, width: Int, height: Int) -> Text {
  _ = Inverter(camera, 640, 480).fit_view(width, height, :filled) catch e { return "{e}" }
  panic("the view was fitted")
}

test "a fit that fails says why, and a bad size comes first" {
  on_edge = Calibration { ..barrel, cx: 0.0 }
  expect fit_message(on_edge, 0, 480) == "the view's width and height must be at least 1"
  expect fit_message(on_edge, 640, 480) == "the principal point must be strictly inside the image"
  expect fit_message(Calibration { ..pinhole, fx: 1e308, fy: 1e308 }, 6400, 4800)
    == "floats can't hold the fitted view"
}

// Returns a place along a side that may be a hair from either end.
fn anywhere_along(edit rng: Rng, side: Int) -> F64 {
  part = at_any_scale(edit rng, 1e-15, 0.5)
  F64(side) * (rng.choice([part, 1.0 - part, 0.5]) else panic("there are choices"))
}

fn any_side(edit rng: Rng) -> Int { at_any_scale(edit rng, 1.0, 1e12).to_int_clamped() }

test "both fits are safe at extreme sizes, shapes and strengths" (seed: Int, strength: Tangential) {
  var rng = random.new(seed)
  lens = if rng.chance(0.5) {
    lens_of_any_strength(edit rng)
  } else {
    random_lens(edit rng, strength)
  }

  (width, height) = (any_side(edit rng), any_side(edit rng))
  fx = at_any_scale(edit rng, 1e-30, 1e30)
  camera = Calibration {
    ..lens,
    fx,
    fy: fx * at_any_scale(edit rng, 1e-9, 1e9),
    cx: anywhere_along(edit rng, width),
    cy: anywhere_along(edit rng, height),
  }

  inverter = Inverter(camera, width, height)
  (view_width, view_height) = (any_side(edit rng), any_side(edit rng))
  expect not has_blank(inverter.fit_view(view_width, view_height, :filled))

  // Each ray is past one edge of the view, at any distance along it.
  whole = inverter.fit_view(view_width, view_height, :whole)
  (top_left, bottom_right) = corner_rays(whole.camera, at(F64(view_width), F64(view_height)))
  for _ in 0..200 {
    small = at_any_scale(edit rng, 1e-20, 2.0)
    past = 1.0 + at_any_scale(edit rng, 1e-6, 10.0)
    for x in [top_left.x, bottom_right.x] {
      for y in [top_left.y, bottom_right.y] {
        for ray in [at(x * past, y * small), at(x * small, y * past)] {
          expect holds(whole, ray) or not sees(inverter, ray)
        }
      }
    }
  }
}

test "with no distortion the best scale is 1, however near an edge the principal point is" {
  (cx, cy) =
    each((1e-300, 240.0), (320.0, 1e-12), (F64(640).nextafter(0.0), 240.0), (320.0, 480.0 - 1e-11))

  inverter = Inverter(Calibration { ..pinhole, cx, cy }, 640, 480)
  expect_filled_scale(inverter, 640, 480, 1.0)
  expect_whole_scale(inverter, 640, 480, 1.0)
}

test "a fit stops where the model overflows, as it would at a fold" {
  // No ray projects unless the model's r² + 2 x² and r² + 2 y² are finite.
  inverter = Inverter(Calibration { ..pinhole, fx: 1e-200, fy: 1e-200 }, 640, 480)
  reach = F64.max_value().sqrt() * 1e-200
  expect_filled_scale(inverter, 640, 480, F64(400 * 400 + 2 * 320 * 320).sqrt() / reach)
  expect_whole_scale(inverter, 640, 480, F64(3 * 240 * 240).sqrt() / reach)
}
