// Tolerances that are as fine as floats allow.

import /calibration { Calibration }
import /point { Point }
import /projection { Projection }

// The README's figure for an ordinary lens.
pub fn finest_tolerance(camera: Calibration, size: Point) -> F64 {
  width = max(size.x, camera.cx) - min(0.0, camera.cx)
  height = max(size.y, camera.cy) - min(0.0, camera.cy)
  2e-15 * max(width, height)
}

// Returns the finest tolerance that a projection meets, or none if it was refused.
pub fn tolerance_met(projection: Projection, pixel: Point) -> F64? {
  :distorted(again) = projection else return none
  max((again - pixel).length(), 1e-300)
}
