// Views that are turned by a rotation. They're apart from View, since a new field there would break
// its callers' patterns.

import ./calibration { Calibration }
import ./definitions { is_rotation }
import ./rotation { Matrix, RotationError }
import ./undistort { Inverter }

pub type TurnedView {
  pub readonly inverter: Inverter,
  // The view's own focal lengths and principal point. Its coefficients are all 0.
  pub readonly camera: Calibration,
  pub readonly width: Int,
  pub readonly height: Int,
  // It takes a direction in the camera's frame to the same direction in the view's frame.
  pub readonly rotation: Matrix,
}
  claim @width > 0 and @height > 0

pub fn build(
  inverter: Inverter,
  camera: Calibration,
  width: Int,
  height: Int,
  rows: Matrix,
) -> TurnedView fails RotationError {
  proved require width > 0 and height > 0

  rotation.check(rows)
  TurnedView { inverter, camera, width, height, rotation: rows }
}

// Returns the same view with this matrix in place of its own.
pub fn TurnedView.turned(self, rows: Matrix) -> TurnedView fails RotationError {
  claim terminates
  claim succeeds == is_rotation(rows)
  claim if succeeds {
    identical(result.inverter, @inverter)
      and identical(result.camera, @camera)
      and (result.width, result.height) == (@width, @height)
      and identical(result.rotation, rows)
  }

  build(@inverter, @camera, @width, @height, rows)
}
