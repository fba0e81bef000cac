// The terms that claims are written in. Nothing here may call the package's code, and that includes
// Point's operators, or one slip would change the code and its claim together.

import ./calibration { Calibration }
import ./point { Point, Point3 }
import ./rotation { Matrix }

pub spec fn next_float(x: F64) -> F64 { F64.from_ordered_bits(x.ordered_bits() +% 1) }

pub spec fn is_finite(point: Point) -> Bool { point.x.is_finite() and point.y.is_finite() }

pub spec fn distance(a: Point, b: Point) -> F64 { (a.x - b.x).hypot(a.y - b.y) }

// A pixel in normalized coordinates.
pub spec fn normalized(lens: Calibration, pixel: Point) -> Point {
  Point { x: (pixel.x - lens.cx) / lens.fx, y: (pixel.y - lens.cy) / lens.fy }
}

// How far a pixel is from the optical axis, in normalized coordinates.
pub spec fn radius_of(lens: Calibration, pixel: Point) -> F64 {
  Point { x, y } = normalized(lens, pixel)
  x.hypot(y)
}

pub spec fn is_in_rectangle(width: Int, height: Int, pixel: Point) -> Bool {
  pixel.x >= 0.0 and pixel.x <= F64(width) and pixel.y >= 0.0 and pixel.y <= F64(height)
}

pub spec fn distorted(lens: Calibration, ideal: Point) -> Point {
  distorted_ray(lens, normalized(lens, ideal))
}

// The model in README.md, grouped so that it rounds as the code does.
pub spec fn distorted_ray(lens: Calibration, ray: Point) -> Point {
  Calibration { fx, fy, cx, cy, k1, k2, p1, p2, k3 } = lens
  Point { x, y } = ray
  r2 = x * x + y * y
  radial = 1.0 + r2 * (k1 + r2 * (k2 + r2 * k3))
  Point {
    x: (x * radial + 2.0 * p1 * x * y + p2 * (r2 + 2.0 * x * x)) * fx + cx,
    y: (y * radial + 2.0 * p2 * x * y + p1 * (r2 + 2.0 * y * y)) * fy + cy,
  }
}

// Whether a distorted point is inside the outline that the lens makes of a circle about the center.
// fold.stet says why this is the formula. Like the point, the radius is in normalized coordinates.
pub spec fn is_within_outline(lens: Calibration, radius: F64, point: Point) -> Bool {
  (drift_x, drift_y) = (lens.p2 * radius, lens.p1 * radius)
  (x, y) = (point.x / radius - drift_x, point.y / radius - drift_y)
  length = x.hypot(y)
  length == 0.0
    or length
      <= radial_factor(lens, radius) + 2.0 * (drift_x * (x / length) + drift_y * (y / length))
}

// R = 1 + k1 r² + k2 r⁴ + k3 r⁶.
pub spec fn radial_factor(lens: Calibration, r: F64) -> F64 {
  ((lens.k3 * r * r + lens.k2) * r * r + lens.k1) * r * r + 1.0
}

// Whether the model has turned over at this radius, on the side where its tangential terms
// q = (p2, p1) pull toward the center. Its slope is 1 - 6 |q| r + 3 k1 r² + 5 k2 r⁴ + 7 k3 r⁶.
pub spec fn slopes_back_at(lens: Calibration, r: F64) -> Bool {
  Calibration { k1, k2, k3, p1, p2, .. } = lens
  (((7.0 * k3 * r * r + 5.0 * k2) * r * r + 3.0 * k1) * r + -6.0 * p2.hypot(p1)) * r + 1.0 < 0.0
}

// Whether the slope turns negative just past this radius.
pub spec fn turns_back_at(lens: Calibration, r: F64) -> Bool {
  r >= 0.0 and not slopes_back_at(lens, r) and slopes_back_at(lens, next_float(r))
}

// Whether the tangential terms outweigh the radial ones at this radius, so that the model could
// fold on some other side. Even a real lens can have such a radius, past its fold.
pub spec fn may_fold_sideways_at(lens: Calibration, r: F64) -> Bool {
  Calibration { k1, k2, k3, p1, p2, .. } = lens
  (((10.0 * k3 * r * r + 8.0 * k2) * r * r + 6.0 * k1) * r * r + 4.0).abs()
    < 16.0 * r * p2.hypot(p1)
}

// This doesn't say that no fold comes sooner, nor where a sideways one is. Those are only tested.
pub spec fn is_fold_radius(lens: Calibration, r: F64) -> Bool {
  turns_back_at(lens, r) or may_fold_sideways_at(lens, r)
}

// Whether a lens whose slope ends up negative turns back at this radius or farther out.
pub spec fn stops_before_turning_back(lens: Calibration, radius: F64) -> Bool {
  if slopes_back_at(lens, F64.max_value()) {
    any r: F64 { r.is_finite() and radius <= r and turns_back_at(lens, r) }
  } else {
    true
  }
}

// Whether a distorted pixel is beyond the fold. The radius is infinite for a lens with none.
pub spec fn is_past_fold(lens: Calibration, fold_radius: F64, pixel: Point) -> Bool {
  fold_radius.is_finite() and not is_within_outline(lens, fold_radius, normalized(lens, pixel))
}

// Whether a matrix is near enough to a rotation to be accepted.
pub spec fn is_rotation(m: Matrix) -> Bool {
  has_finite_entries(m) and is_near_orthonormal(m) and determinant(m) > 0.0
}

pub spec fn has_finite_entries(m: Matrix) -> Bool {
  every row in m {
    every entry in row { entry.is_finite() }
  }
}

// Whether a matrix's product with its transpose, which is symmetric, is within 0.001 of the
// identity.
pub spec fn is_near_orthonormal(m: Matrix) -> Bool {
  every i in 0..3 {
    every j in i..3 {
      entry = m[i][0] * m[j][0] + m[i][1] * m[j][1] + m[i][2] * m[j][2]
      (if i == j { entry - 1.0 } else { entry }).abs() <= 0.001
    }
  }
}

spec fn determinant(m: Matrix) -> F64 {
  [[a, b, c], [d, e, f], [g, h, i]] = m
  a * (e * i - f * h) + b * (f * g - d * i) + c * (d * h - e * g)
}

// The direction in the camera's frame that a matrix takes to the ray (x, y, 1). It's Cramer's rule,
// without the division by the determinant.
pub spec fn turned_back(m: Matrix, ray: Point) -> Point3 {
  [[a, b, c], [d, e, f], [g, h, i]] = m
  Point3 {
    x: (e * i - f * h) * ray.x + (h * c - i * b) * ray.y + (b * f - c * e),
    y: (f * g - d * i) * ray.x + (i * a - g * c) * ray.y + (c * d - a * f),
    z: (d * h - e * g) * ray.x + (g * b - h * a) * ray.y + (a * e - b * d),
  }
}

// Where a direction meets the plane z = 1.
pub spec fn ray_along(direction: Point3) -> Point {
  Point { x: direction.x / direction.z, y: direction.y / direction.z }
}

// The z of the direction that a matrix takes the ray (x, y, 1) to. It's above 0 in front of a view.
pub spec fn depth_after(m: Matrix, ray: Point) -> F64 {
  m[2][0] * ray.x + m[2][1] * ray.y + m[2][2]
}
