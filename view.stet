// Cameras without distortion, which look along the same axis as an inverter's.

import ./calibration { Calibration }
import ./definitions {
  distance, distorted_ray, is_finite, is_in_rectangle, is_past_fold, is_rotation, normalized,
  radius_of,
}
import ./point { Point }
import ./projection { Projection }
import ./rotation { Matrix, RotationError }
import ./turned_view { TurnedView }
import ./undistort { Inverter, Outcome, SetupError }

const max_table_entries = 100_000_000

pub type TableError = too_many_entries

pub TableError is Shown {
  fn text(self) -> Text {
    "a table can't have over {max_table_entries.with_commas()} entries"
  }
}

// A view's rectangle runs from (0, 0) to (width, height), edges included. Callers' patterns may
// name all of its fields, so a new one would break them.
pub type View {
  pub readonly inverter: Inverter,
  // The view's own focal lengths and principal point. Its coefficients are all 0.
  pub readonly camera: Calibration,
  pub readonly width: Int,
  pub readonly height: Int,
} where width > 0 and height > 0

pub fn View.new(
  inverter: Inverter,
  fx: F64,
  fy: F64,
  cx: F64,
  cy: F64,
  width: Int,
  height: Int,
) -> View fails SetupError {
  spec has_focal_lengths = fx.is_finite() and fx > 0.0 and fy.is_finite() and fy > 0.0
  spec has_principal_point = cx.is_finite() and cy.is_finite()
  spec has_size = width > 0 and height > 0

  claim terminates
  claim succeeds == (has_focal_lengths and has_principal_point and has_size)
  claim if fails :bad_focal_length { not has_focal_lengths }
  claim if fails :bad_principal_point { not has_principal_point }
  claim if fails :bad_image_size { not has_size }
  claim not (fails :bad_coefficient) and not (fails :bad_tolerance)
  claim if succeeds {
    identical(result.inverter, inverter)
      and identical(result.camera, Calibration { fx, fy, cx, cy })
      and (result.width, result.height) == (width, height)
  }

  camera = Calibration { fx, fy, cx, cy }
  undistort.check_camera(camera, width, height)
  View { inverter, camera, width, height }
}

// Returns this view, turned by a matrix that takes a direction in the camera's frame to the same
// direction in the view's frame.
pub fn View.turned(self, rows: Matrix) -> TurnedView fails RotationError {
  claim terminates
  claim succeeds == is_rotation(rows)
  claim if succeeds {
    identical(result.inverter, @inverter)
      and identical(result.camera, @camera)
      and (result.width, result.height) == (@width, @height)
      and identical(result.rotation, rows)
  }

  turned_view.build(@inverter, @camera, @width, @height, rows)
}

// Returns the distorted pixel on a position's ray, or the reason that there's none. The position
// may be outside the view's rectangle.
pub fn View.project(self, position: Point) -> Projection {
  claim terminates
  claim projection.is_right_for_position(@inverter, @camera, position, result)
  claim if result is :distorted(pixel) {
    is_in_rectangle(@inverter.width, @inverter.height, pixel)
      and radius_of(@camera, position) <= @inverter.fold_radius()
  }

  projection.of_position(@inverter, @camera, position)
}

// Returns the position at which the view sees a distorted pixel, or the reason that there's none.
// The position may be outside the view's rectangle.
pub fn View.undistort(self, pixel: Point) -> Outcome {
  spec lens = @inverter.calibration
  spec in_image = is_in_rectangle(@inverter.width, @inverter.height, pixel)
  spec past_fold = is_past_fold(lens, @inverter.fold_radius(), pixel)

  claim terminates
  claim (result is :refused(:outside_image)) == not in_image
  claim (result is :refused(:beyond_fold)) == (in_image and past_fold)
  claim if result is :ideal(position) {
    distance(distorted_ray(lens, normalized(@camera, position)), pixel) <= @inverter.tolerance
  }

  claim if result is :ideal(position) {
    is_finite(position) and radius_of(@camera, position) <= @inverter.fold_radius()
  }

  @inverter.undistort_into(@camera, pixel)
}

// Returns one outcome for each pixel, in the same order.
pub fn View.undistort_all(self, pixels: [Point]) -> List<Outcome> {
  claim terminates
  claim result.size == pixels.size
  claim every i, pixel in pixels { identical(result[i], @undistort(pixel)) }

  pixels.map(pixel => @undistort(pixel))
}

// Returns the projection of each of the view's pixel centers, row by row from the top left.
pub fn View.resampling_table(self) -> List<Projection> fails TableError {
  claim terminates
  claim fails == (@width * @height > 100_000_000)
  claim if succeeds { result.size == @width * @height }
  claim if succeeds {
    every row in 0..@height {
      every column in 0..@width {
        identical(result[row * @width + column], @project(Point {
          x: F64(column) + 0.5,
          y: F64(row) + 0.5,
        }))
      }
    }
  }

  tabulate(@width, @height, center => @project(center))
}

// Projects each pixel center of a rectangle, row by row.
internal fn tabulate(
  width: Int,
  height: Int,
  project: pure fn(Point) -> Projection,
) -> List<Projection> fails TableError {
  require width > 0 and height > 0

  if width > max_table_entries / height { fail :too_many_entries }

  List.filled_by(width * height, i => {
    project(Point { x: F64(i % width) + 0.5, y: F64(i / width) + 0.5 })
  })
}
