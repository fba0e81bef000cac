// The terms that claims are written in. Nothing here may call the package's code, and that includes
// Point's operators, or one slip would change the code and its claim together.

import ./calibration { Calibration }
import ./point { Point }

pub spec fn is_finite(point: Point) -> Bool { point.x.is_finite() and point.y.is_finite() }

pub spec fn distance(a: Point, b: Point) -> F64 { (a.x - b.x).hypot(a.y - b.y) }

// A pixel in normalized coordinates.
pub spec fn normalized(lens: Calibration, pixel: Point) -> Point {
  Point { x: (pixel.x - lens.cx) / lens.fx, y: (pixel.y - lens.cy) / lens.fy }
}

// How far a pixel is from the optical axis, in normalized coordinates.
pub spec fn radius_of(lens: Calibration, pixel: Point) -> F64 {
  Point { x, y } = normalized(lens, pixel)
  x.hypot(y)
}

// The model in README.md, grouped so that it rounds as the code does.
pub spec fn distorted(lens: Calibration, ideal: Point) -> Point {
  Calibration { fx, fy, cx, cy, k1, k2, p1, p2, k3 } = lens
  Point { x, y } = normalized(lens, ideal)
  r2 = x * x + y * y
  radial = 1.0 + r2 * (k1 + r2 * (k2 + r2 * k3))
  Point {
    x: (x * radial + 2.0 * p1 * x * y + p2 * (r2 + 2.0 * x * x)) * fx + cx,
    y: (y * radial + 2.0 * p2 * x * y + p1 * (r2 + 2.0 * y * y)) * fy + cy,
  }
}
