// Finds the radius at which the model stops being one-to-one. All of it is in normalized
// coordinates.
//
// With q = (p2, p1), the model sends a point u at radius r to
//
//     u R + r² q + 2 (q·u) u,  where R = 1 + k1 r² + k2 r⁴ + k3 r⁶.
//
// That's the gradient of a function, which is strictly convex on any disc about the center where
// the Jacobian's determinant stays positive. So the model is one-to-one on such a disc, and it
// folds where the determinant turns negative. Let A = d(r R)/dr, t = r |q|, and c be the cosine of
// the angle from q to u. Then the determinant is
//
//     (A + 6 t c) (R + 2 t c) - 4 t² (1 - c²),
//
// a parabola in c, which is lowest either at c = -1 or at its vertex, c = -(A + 3 R) / (16 t).

import ./bisection
import ./calibration { Calibration }
import ./definitions {
  is_fold_radius, is_within_outline, may_fold_sideways_at, slopes_back_at,
  stops_before_turning_back, turns_back_at,
}
import ./point { Point }
import ./polynomial

// A circle about the center, inside which the model is one-to-one.
pub type Circle {
  pub readonly radius: F64,
  radial_factor: F64,  // R on the circle
  drift: Point,        // r q on the circle
}

// Returns the largest such circle, or none if the model never folds.
pub fn find(lens: Calibration) -> Circle? {
  claim if result is some(circle) {
    circle.radius.is_finite() and is_fold_radius(lens, circle.radius)
  }

  claim if result is some(circle) {
    every point: Point {
      circle.encloses(point) == is_within_outline(lens, circle.radius, point)
    }
  }

  claim stops_before_turning_back(lens, result?.radius else F64.infinity())

  radius = try (folds_opposite_q(lens) + folds_at_vertex(lens)).min()
  circle_at(lens, radius)
}

// Whether a point inside the circle distorts to this one.
//
// The model sends the circle's point in direction e to r² q + e (r R + 2 r² q·e). So seen from
// r² q, the distorted circle is at a known distance in every direction.
pub fn Circle.encloses(self, distorted: Point) -> Bool {
  offset = @offset_of(distorted)
  distance = offset.length()
  distance == 0.0 or distance <= @radial_factor + 2.0 * @drift.dot(offset / distance)
}

// Returns the places to test on a line between two distorted points, as parts of the way along it.
// If the circle encloses these and both ends, it encloses the whole line. The ends aren't enough,
// since strong tangential terms dent the distorted circle.
//
// With o for a point's offset, `encloses` asks whether (|o|² - 2 r q·o)² - R² |o|² is at most 0.
// Along a line that's a quartic, which peaks where its derivative changes sign.
pub fn Circle.tight_spots(self, from: Point, to: Point) -> List<F64> {
  claim every part in result { 0.0 <= part <= 1.0 }

  start = @offset_of(from)
  way = @offset_of(to) - start
  square = [start.dot(start), 2.0 * start.dot(way), way.dot(way)]
  shifted = [square[0] - 2.0 * @drift.dot(start), square[1] - 2.0 * @drift.dot(way), square[2]]
  excess = polynomial.sum(
    polynomial.product(shifted, shifted),
    polynomial.product([-(@radial_factor * @radial_factor)], square),
  )

  polynomial.sign_changes(polynomial.derivative(excess, 1)).filter(part => part <= 1.0)
}

// Finds the ideal point for a distorted one that's inside the fold, by shrinking a circle until it
// passes through the point. That's far slower than Newton's method, but can't get stuck. The fold's
// radius may be infinite.
pub fn locate(lens: Calibration, fold_radius: F64, distorted: Point) -> Point {
  radius = bisection.last_where(0.0, fold_radius, r => not circle_at(lens, r).encloses(distorted))
  direction = circle_at(lens, radius).offset_of(distorted)
  direction * (radius / direction.length())
}

// Returns a distorted point as seen from r² q. It's divided by r, since r² can overflow for a lens
// with almost no distortion.
fn Circle.offset_of(self, distorted: Point) -> Point { distorted / @radius - @drift }

fn circle_at(lens: Calibration, r: F64) -> Circle {
  Circle {
    radius: r,
    radial_factor: ((lens.k3 * r * r + lens.k2) * r * r + lens.k1) * r * r + 1.0,
    drift: tangential(lens) * r,
  }
}

// At c = -1 the determinant is (A - 6 t) (R - 2 t). The second factor is the mean of A - 4 t from
// the center out to r, so the first one always reaches zero sooner.
fn folds_opposite_q(lens: Calibration) -> List<F64> {
  claim every r in result { r.is_finite() }
  claim if not result.is_empty() { turns_back_at(lens, result[0]) }
  claim every r in result { result[0] < r or identical(result[0], r) }
  claim if slopes_back_at(lens, F64.max_value()) { not result.is_empty() }

  q = tangential(lens).length()
  slope = [1.0, -6.0 * q, 3.0 * lens.k1, 0.0, 5.0 * lens.k2, 0.0, 7.0 * lens.k3]
  prove every r: F64 {
    if r.is_finite() {
      (polynomial.evaluate(slope, r) < 0.0) == slopes_back_at(lens, r)
    }
  } by {
    skips_zero_terms(-6.0 * q, 3.0 * lens.k1, 5.0 * lens.k2, 7.0 * lens.k3, r)
  }

  prove not slopes_back_at(lens, 0.0)
  polynomial.sign_changes(slope)
}

// At the vertex the determinant is ((A - R) (9 R - A) - 64 t²) / 16. The first factor and t² are
// divided by r² here, to leave out the root at the center.
fn folds_at_vertex(lens: Calibration) -> List<F64> {
  claim every r in result { r.is_finite() and may_fold_sideways_at(lens, r) }

  // Products of tiny coefficients would vanish, so this counts radii in units of 2^unit.
  unit = unit_exponent(lens)
  q = tangential(lens).length().ldexp(unit)
  (k1, k2, k3) = (lens.k1.ldexp(2 * unit), lens.k2.ldexp(4 * unit), lens.k3.ldexp(6 * unit))
  radial = polynomial.product(
    [2.0 * k1, 0.0, 4.0 * k2, 0.0, 6.0 * k3],
    [8.0, 0.0, 6.0 * k1, 0.0, 4.0 * k2, 0.0, 2.0 * k3],
  )

  determinant = polynomial.sum(radial, [-(64.0 * q * q)])
  radii = polynomial.sign_changes(determinant).map(radius => radius.ldexp(unit))
  radii.filter(radius => is_vertex_a_cosine(lens, radius))
}

// Returns the power of two that's about the radius where the distortion first gets strong, or 0 if
// that radius is under 1.
fn unit_exponent(lens: Calibration) -> Int {
  claim 0 <= result <= 1100  // The range that `frexp` gives

  radial = max(lens.k1.abs(), max(lens.k2.abs().sqrt(), lens.k3.abs().cbrt())).sqrt()
  (_, exponent) = max(radial, tangential(lens).length()).frexp()
  max(-exponent, 0)
}

// A vertex outside -1 to 1 isn't any direction's cosine, so the determinant there means nothing.
fn is_vertex_a_cosine(lens: Calibration, radius: F64) -> Bool {
  claim if result { radius.is_finite() and may_fold_sideways_at(lens, radius) }

  a_plus_3r = [4.0, 0.0, 6.0 * lens.k1, 0.0, 8.0 * lens.k2, 0.0, 10.0 * lens.k3]
  polynomial.evaluate(a_plus_3r, radius).abs() < 16.0 * radius * tangential(lens).length()
}

fn tangential(lens: Calibration) -> Point { Point { x: lens.p2, y: lens.p1 } }

// Horner's rule gives the same value without the terms that are 0.
proof fn skips_zero_terms(a: F64, b: F64, c: F64, d: F64, r: F64) {
  claim if r.is_finite() {
    is_same(
      polynomial.evaluate([1.0, a, b, 0.0, c, 0.0, d], r),
      (((d * r * r + c) * r * r + b) * r + a) * r + 1.0,
    )
  }

  if not r.is_finite() { return }
  (long_c, short_c) = (((0.0 * r + d) * r + 0.0) * r + c, d * r * r + c)
  prove is_same(long_c, short_c)
  (long_b, short_b) = ((long_c * r + 0.0) * r + b, short_c * r * r + b)
  prove is_same(long_b, short_b)
  prove is_same(long_b * r + a, short_b * r + a)
  prove is_same((long_b * r + a) * r + 1.0, (short_b * r + a) * r + 1.0)
}

spec fn is_same(a: F64, b: F64) -> Bool { a == b or (a.is_nan() and b.is_nan()) }
