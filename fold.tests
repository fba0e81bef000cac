import random
import ./test/helpers/cameras { off_axis_lens, rescaled, unit_camera }
import ./test/helpers/geometry { circle, is_inside }
import ./test/helpers/random_cameras { Tangential, random_lens }

fn radius_of(lens: Calibration) -> F64 { find(lens)?.radius else F64.infinity() }

// The plain version: it takes differences of the model itself, in many directions.
fn turns_over_at(lens: Calibration, radius: F64, directions: Size) -> Bool {
  across = Point { x: radius * 1e-6, y: 0.0 }
  down = Point { x: 0.0, y: radius * 1e-6 }
  circle(radius, directions).any(point => {
    a = lens.distort(point + across) - lens.distort(point - across)
    b = lens.distort(point + down) - lens.distort(point - down)
    a.x * b.y - a.y * b.x < 0.0
  })
}

fn expect_radius_matches_scan(lens: Calibration) {
  radius = radius_of(lens)
  for step in 1..=40 {
    expect not turns_over_at(lens, min(radius, 10.0) * 0.999 * F64(step) / 40.0, 60)
  }

  if radius.is_finite() { expect turns_over_at(lens, radius * 1.001, 2000) }
}

test "one coefficient alone folds where the formula says" {
  expect radius_of(Calibration { ..unit_camera, k1: -1.0 / 12.0 }).is_near(2.0, 1e-14)
  expect radius_of(Calibration { ..unit_camera, k2: -1.0 / 80.0 }).is_near(2.0, 1e-14)
  expect radius_of(Calibration { ..unit_camera, k3: -1.0 / 448.0 }).is_near(2.0, 1e-14)
  expect radius_of(Calibration { ..unit_camera, p1: 1.0 / 12.0 }).is_near(2.0, 1e-14)
  expect radius_of(Calibration { ..unit_camera, p2: -1.0 / 12.0 }).is_near(2.0, 1e-14)
}

test "a pinhole, a pincushion and a barrel that levels off never fold" {
  expect find(unit_camera) is none
  expect find(Calibration { ..unit_camera, k1: 0.2, p1: 0.001 }) is none
  expect find(Calibration { ..unit_camera, k1: -0.3, k2: 0.1 }) is none
}

test "a fold counts even if the model recovers just after it" {
  // The radial slope is (1 - r²)² - r⁴ / 10¹⁰, which is negative only within 1e-5 of r = 1.
  lens = Calibration { ..unit_camera, k1: -2.0 / 3.0, k2: (1.0 - 1e-10) / 5.0 }
  expect radius_of(lens).is_near(0.999995, 1e-9)
}

test "a fold that starts off the tangential line is found" {
  expect folds_opposite_q(off_axis_lens).all(radius => radius > radius_of(off_axis_lens) * 1.01)
  expect_radius_matches_scan(off_axis_lens)
}

test "a fold off the tangential line is where another solver puts it, whichever way that line runs" {
  // The radii come from the README's model, differentiated numerically to 50 digits. Random lenses
  // almost never fold this way.
  (k1, k2, k3, radius) = each(
    (3.38, -1.69, 0.47, 0.9136318783180125),
    (3.24, -1.18, 0.0, 0.8003632764784443),
    (3.25, -1.17, -0.03, 0.7948626728696293),
  )

  for q in circle(1.0, 12) {
    lens = Calibration { ..unit_camera, k1, k2, k3, p1: q.y, p2: q.x }
    expect radius_of(lens).is_near(radius, 1e-12)
    expect folds_opposite_q(lens).all(other => other > radius + 1e-6)
  }
}

test "a fold is found in the same place, however small the coefficients are" {
  // From about 2^-90 down, the square of k3 is too small for a float.
  exponent = each(50, -50, -90, -130, -160)
  radius = radius_of(rescaled(off_axis_lens, exponent)).ldexp(exponent)
  expect radius.is_near(radius_of(off_axis_lens), 1e-12)
}

test "the radius is where a scan first finds the model turned over" (
  seed: Int,
  strength: Tangential,
) {
  var rng = random.new(seed)
  expect_radius_matches_scan(random_lens(edit rng, strength))
}

test "a fold encloses what's inside its distorted circle" (seed: Int, strength: Tangential) {
  var rng = random.new(seed)
  lens = random_lens(edit rng, strength)
  fold = find(lens) else return
  outline = circle(fold.radius, 600).map(point => lens.distort(point))
  for edge in circle(fold.radius, 7).map(point => lens.distort(point)) {
    for scale in [0.0, 0.5, 0.999, 1.001, 3.0] {
      expect fold.encloses(edge * scale) == is_inside(outline, edge * scale)
    }
  }
}

test "shrinking the circle locates an ideal point" (seed: Int, strength: Tangential) {
  var rng = random.new(seed)
  lens = random_lens(edit rng, strength)
  radius = find(lens)?.radius else 3.0
  for ideal in circle(radius * 0.9, 5) {
    expect (locate(lens, radius_of(lens), lens.distort(ideal)) - ideal).length() < 1e-9 * radius
  }
}

test "a fold that's too far out to square still encloses the image" {
  fold = find(Calibration { ..unit_camera, p1: 1e-200 }) else panic("it has a fold")
  expect fold.encloses(Point { x: 1.0, y: -1.0 })
}
