// Rotations as calibration files give them, which are rounded.

import ./definitions { has_finite_entries, is_finite, is_near_orthonormal, is_rotation }
import ./point { Point, Point3 }

// Row by row.
pub type Matrix = [[F64; 3]; 3]

// How far an entry of a matrix's product with its transpose may be from the identity's.
const max_error = 0.001

// This is apart from SetupError, since a new case there would break its callers' matches.
pub type RotationError = not_finite | not_orthonormal | mirrored

pub RotationError is Shown {
  fn text(self) -> Text {
    match self {
      :not_finite => "the matrix's entries must be finite"
      :not_orthonormal =>
        "the matrix times its transpose must be within {max_error} of the identity"
      :mirrored => "the matrix's determinant must be above 0"
    }
  }
}

pub fn check(rows: Matrix) fails RotationError {
  claim (fails :not_finite) == not has_finite_entries(rows)
  claim (fails :not_orthonormal) == (has_finite_entries(rows) and not is_near_orthonormal(rows))
  claim succeeds == is_rotation(rows)

  if not rows.all(row => row.all(entry => entry.is_finite())) { fail :not_finite }

  [a, b, c] = rows
  errors = [dot(a, a) - 1.0, dot(b, b) - 1.0, dot(c, c) - 1.0, dot(a, b), dot(a, c), dot(b, c)]
  if not errors.all(error => error.abs() <= max_error) { fail :not_orthonormal }

  // By now the determinant is about 1 or -1, so rounding can't change its sign.
  if not (dot(a, cross(b, c)) > 0.0) { fail :mirrored }
}

// Returns a matrix that takes each direction back to where it came from. The transpose wouldn't do,
// since a rounded matrix's can be a pixel off. This is the inverse times the determinant, which is
// above 0 and so changes no direction.
pub fn undoing(rows: Matrix) -> Matrix {
  [a, b, c] = rows
  (x, y, z) = (cross(b, c), cross(c, a), cross(a, b))
  [[x[0], y[0], z[0]], [x[1], y[1], z[1]], [x[2], y[2], z[2]]]
}

// Returns the direction that a matrix takes the ray (x, y, 1) to.
pub fn apply(rows: Matrix, ray: Point) -> Point3 {
  claim if result.z.is_finite() { is_finite(ray) }

  [a, b, c] = rows
  Point3 {
    x: a[0] * ray.x + a[1] * ray.y + a[2],
    y: b[0] * ray.x + b[1] * ray.y + b[2],
    z: c[0] * ray.x + c[1] * ray.y + c[2],
  }
}

fn dot(a: [F64; 3], b: [F64; 3]) -> F64 { a[0] * b[0] + a[1] * b[1] + a[2] * b[2] }

fn cross(a: [F64; 3], b: [F64; 3]) -> [F64; 3] {
  [a[1] * b[2] - a[2] * b[1], a[2] * b[0] - a[0] * b[2], a[0] * b[1] - a[1] * b[0]]
}
