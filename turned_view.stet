// Views that are turned by a rotation. They're apart from View, since a new field there would break
// its callers' patterns.

import ./calibration { Calibration }
import ./definitions { is_finite, is_in_rectangle, is_rotation, normalized, ray_along, turned_back }
import ./point { Point, Point3 }
import ./projection { Projection }
import ./rotation { Matrix, RotationError }
import ./undistort { Inverter }
import ./view { TableError }

pub type TurnedView {
  pub readonly inverter: Inverter,
  // The view's own focal lengths and principal point. Its coefficients are all 0.
  pub readonly camera: Calibration,
  pub readonly width: Int,
  pub readonly height: Int,
  // It takes a direction in the camera's frame to the same direction in the view's frame.
  pub readonly rotation: Matrix,
  to_camera: Matrix,
}
  claim @width > 0 and @height > 0
  claim identical(@to_camera, rotation.undoing(@rotation))

pub fn build(
  inverter: Inverter,
  camera: Calibration,
  width: Int,
  height: Int,
  rows: Matrix,
) -> TurnedView fails RotationError {
  proved require width > 0 and height > 0

  rotation.check(rows)
  TurnedView { inverter, camera, width, height, rotation: rows, to_camera: rotation.undoing(rows) }
}

// Returns the same view with this matrix in place of its own.
pub fn TurnedView.turned(self, rows: Matrix) -> TurnedView fails RotationError {
  claim terminates
  claim succeeds == is_rotation(rows)
  claim if succeeds {
    identical(result.inverter, @inverter)
      and identical(result.camera, @camera)
      and (result.width, result.height) == (@width, @height)
      and identical(result.rotation, rows)
  }

  build(@inverter, @camera, @width, @height, rows)
}

// Returns the distorted pixel that a position looks at, or the reason that there's none. The
// position may be outside the view's rectangle.
pub fn TurnedView.project(self, position: Point) -> Projection {
  spec direction = turned_back(@rotation, normalized(@camera, position))
  spec ray = ray_along(direction)

  claim terminates
  claim projection.is_right_for_point(@inverter, direction, result)
  claim if not is_finite(position) { result is :refused(:outside_image) }
  claim if result is :distorted(pixel) {
    is_in_rectangle(@inverter.width, @inverter.height, pixel)
      and direction.z > 0.0
      and ray.x.hypot(ray.y) <= @inverter.fold_radius()
  }

  projection.of_point(@inverter, @direction_of(position))
}

// Returns the projection of each of the view's pixel centers, row by row from the top left.
pub fn TurnedView.resampling_table(self) -> List<Projection> fails TableError {
  claim terminates
  claim fails == (@width * @height > 100_000_000)
  claim if succeeds { result.size == @width * @height }
  claim if succeeds {
    every row in 0..@height {
      every column in 0..@width {
        identical(result[row * @width + column], @project(Point {
          x: F64(column) + 0.5,
          y: F64(row) + 0.5,
        }))
      }
    }
  }

  view.tabulate(@width, @height, center => @project(center))
}

// Returns the direction that a position looks along, in the camera's frame.
fn TurnedView.direction_of(self, position: Point) -> Point3 {
  claim identical(result, turned_back(@rotation, normalized(@camera, position)))
  claim if result.z.is_finite() { is_finite(position) }

  ray = @camera.normalize(position)
  prove if is_finite(ray) { is_finite(position) }
  rotation.apply(@to_camera, ray)
}
