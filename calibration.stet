// The radial-tangential (Brown-Conrady) model, which maps ideal points to distorted ones.

import ./definitions { distorted, distorted_ray, is_finite, normalized }
import ./point { Point }

// The focal lengths and the principal point are in pixels. The coefficients have the names and the
// meanings that OpenCV gives them: k1, k2 and k3 are radial, and p1 and p2 are tangential.
pub data Calibration {
  fx: F64,
  fy: F64,
  cx: F64,
  cy: F64,
  k1: F64 = 0.0,
  k2: F64 = 0.0,
  p1: F64 = 0.0,
  p2: F64 = 0.0,
  k3: F64 = 0.0,
}

// Returns the pixel at which the camera sees an ideal pixel.
pub fn Calibration.distort(self, ideal: Point) -> Point {
  claim identical(result, distorted(self, ideal))
  claim if is_finite(result) { is_finite(ideal) }

  @distort_ray(@normalize(ideal))
}

// Returns the pixel at which the camera sees the ray (x, y, 1).
internal fn Calibration.distort_ray(self, ray: Point) -> Point {
  claim identical(result, distorted_ray(self, ray))
  claim if is_finite(result) { is_finite(ray) }

  (x, y) = @distort_normalized(ray.x, ray.y)
  @to_pixel(Point { x, y })
}

// Converts a pixel to normalized coordinates, which count focal lengths from the principal point.
// For an ideal pixel, the result is the ray (x, y, 1).
pub fn Calibration.normalize(self, pixel: Point) -> Point {
  claim identical(result, normalized(self, pixel))

  (pixel - @principal()) / @focal()
}

// Converts normalized coordinates to a pixel.
pub fn Calibration.to_pixel(self, point: Point) -> Point {
  claim identical(result, Point { x: point.x * @fx + @cx, y: point.y * @fy + @cy })

  point * @focal() + @principal()
}

fn Calibration.focal(self) -> Point { Point { x: @fx, y: @fy } }

fn Calibration.principal(self) -> Point { Point { x: @cx, y: @cy } }

// The model itself. It's generic so that dual numbers can differentiate this very formula.
internal fn Calibration.distort_normalized<T: Float>(self, x: T, y: T) -> (T, T) {
  r2 = x * x + y * y
  radial = 1.0 + r2 * (@k1 + r2 * (@k2 + r2 * @k3))
  (
    x * radial + 2.0 * @p1 * x * y + @p2 * (r2 + 2.0 * x * x),
    y * radial + 2.0 * @p2 * x * y + @p1 * (r2 + 2.0 * y * y),
  )
}
