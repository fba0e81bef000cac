// Views that are turned by a rotation. They're apart from View, since a new field there would break
// its callers' patterns.

import ./calibration { Calibration }
import ./definitions {
  depth_after, distance, distorted_ray, is_finite, is_in_rectangle, is_past_fold, is_rotation,
  normalized, ray_along, turned_back,
}
import ./frame { Frame }
import ./point { Point, Point3 }
import ./projection { Projection }
import ./rotation { Matrix, RotationError }
import ./solver
import ./undistort { Inverter, Refusal }
import ./view { TableError }
import ./wide_ray { WideRay }

// The position may lie outside the view's rectangle.
pub type TurnedOutcome = ideal(Point) | refused(TurnedRefusal)

// This is apart from Refusal, since a new case there would break its callers' matches.
pub type TurnedRefusal = outside_image | beyond_fold | no_convergence | behind_view

pub TurnedRefusal is Shown {
  fn text(self) -> Text {
    match self {
      :outside_image => "{Refusal.outside_image}"
      :beyond_fold => "{Refusal.beyond_fold}"
      :no_convergence => "{Refusal.no_convergence}"
      :behind_view => "the pixel is behind the view"
    }
  }
}

pub type TurnedView {
  pub readonly inverter: Inverter,
  // The view's own focal lengths and principal point. Its coefficients are all 0.
  pub readonly camera: Calibration,
  pub readonly width: Int,
  pub readonly height: Int,
  // It takes a direction in the camera's frame to the same direction in the view's frame.
  pub readonly rotation: Matrix,
  to_camera: Matrix,
} where width > 0 and height > 0
  claim identical(@to_camera, rotation.undoing(@rotation))

pub fn build(
  inverter: Inverter,
  camera: Calibration,
  width: Int,
  height: Int,
  rows: Matrix,
) -> TurnedView fails RotationError {
  require width > 0 and height > 0

  rotation.check(rows)
  TurnedView { inverter, camera, width, height, rotation: rows, to_camera: rotation.undoing(rows) }
}

// Returns the same view with this matrix in place of its own.
pub fn TurnedView.turned(self, rows: Matrix) -> TurnedView fails RotationError {
  claim terminates
  claim succeeds == is_rotation(rows)
  claim if succeeds {
    identical(result.inverter, @inverter)
      and identical(result.camera, @camera)
      and (result.width, result.height) == (@width, @height)
      and identical(result.rotation, rows)
  }

  build(@inverter, @camera, @width, @height, rows)
}

// Returns the distorted pixel that a position looks at, or the reason that there's none. The
// position may be outside the view's rectangle.
pub fn TurnedView.project(self, position: Point) -> Projection {
  spec direction = turned_back(@rotation, normalized(@camera, position))
  spec ray = ray_along(direction)

  claim terminates
  claim projection.is_right_for_point(@inverter, direction, result)
  claim if not is_finite(position) { result is :refused(:outside_image) }
  claim if result is :distorted(pixel) {
    is_in_rectangle(@inverter.width, @inverter.height, pixel)
      and direction.z > 0.0
      and ray.x.hypot(ray.y) <= @inverter.fold_radius()
  }

  projection.of_point(@inverter, @direction_of(position))
}

// Returns the position at which the view sees a distorted pixel, or the reason that there's none.
pub fn TurnedView.undistort(self, pixel: Point) -> TurnedOutcome {
  spec lens = @inverter.calibration
  spec in_image = is_in_rectangle(@inverter.width, @inverter.height, pixel)
  spec past_fold = is_past_fold(lens, @inverter.fold_radius(), pixel)

  claim terminates
  claim (result is :refused(:outside_image)) == not in_image
  claim (result is :refused(:beyond_fold)) == (in_image and past_fold)
  claim if result is :ideal(position) { is_finite(position) and @looks_at(position, pixel) }

  // No pixel is called behind the view unless a ray that lands on it is.
  claim if result is :refused(:behind_view) {
    any ray: Point { @lands_on(ray, pixel) and depth_after(@rotation, ray) <= 0.0 }
  }

  if not @inverter.is_in_image(pixel) { return :refused(:outside_image) }
  if @inverter.is_beyond_fold(pixel) { return :refused(:beyond_fold) }

  match solver.find_answer(@inverter, self, pixel) {
    :found(position) => :ideal(position)
    :behind_view => :refused(:behind_view)
    :not_found => :refused(:no_convergence)
  }
}

// Returns one outcome for each pixel, in the same order.
pub fn TurnedView.undistort_all(self, pixels: [Point]) -> List<TurnedOutcome> {
  claim terminates
  claim result.size == pixels.size
  claim every i, pixel in pixels { identical(result[i], @undistort(pixel)) }

  pixels.map(pixel => @undistort(pixel))
}

// Returns the projection of each of the view's pixel centers, row by row from the top left.
pub fn TurnedView.resampling_table(self) -> List<Projection> fails TableError {
  claim terminates
  claim fails == (@width * @height > 100_000_000)
  claim if succeeds { result.size == @width * @height }
  claim if succeeds {
    every row in 0..@height {
      every column in 0..@width {
        identical(result[row * @width + column], @project(Point {
          x: F64(column) + 0.5,
          y: F64(row) + 0.5,
        }))
      }
    }
  }

  view.tabulate(@width, @height, center => @project(center))
}

TurnedView is Frame {
  fn is_turned(self) -> Bool { true }

  fn position_along(self, ray: Point) -> Point {
    // Adding 0 turns a -0 into 0. Otherwise its sign could reach the position.
    seen = rotation.apply(@rotation, ray + Point { x: 0.0, y: 0.0 })
    @camera.to_pixel(Point { x: seen.x, y: seen.y } / seen.z)
  }

  fn nearest_position(self, ray: WideRay) -> Point { ray.turned(@rotation).position_in(@camera) }

  fn ray_of(self, position: Point) -> Point? {
    // A ray that's behind the view gets the position of its opposite, which is behind the camera.
    Point3 { x, y, z } = @direction_of(position)
    if z.is_finite() and z > 0.0 { Point { x, y } / z } else { none }
  }

  fn is_behind(self, ray: Point) -> Bool { rotation.apply(@rotation, ray).z <= 0.0 }

  fn projection_of(self, position: Point) -> Projection { @project(position) }
}

// Returns the direction that a position looks along, in the camera's frame.
fn TurnedView.direction_of(self, position: Point) -> Point3 {
  claim identical(result, turned_back(@rotation, normalized(@camera, position)))
  claim if result.z.is_finite() { is_finite(position) }

  ray = @camera.normalize(position)
  rotation.apply(@to_camera, ray)
}

// Whether a position's direction is in front of the camera, and lands on this pixel.
spec fn TurnedView.looks_at(self, position: Point, pixel: Point) -> Bool {
  direction = turned_back(@rotation, normalized(@camera, position))
  direction.z > 0.0 and @lands_on(ray_along(direction), pixel)
}

// Whether a ray is inside the fold, and the model sends it to within the tolerance of this pixel.
spec fn TurnedView.lands_on(self, ray: Point, pixel: Point) -> Bool {
  ray.x.hypot(ray.y) <= @inverter.fold_radius()
    and distance(distorted_ray(@inverter.calibration, ray), pixel) <= @inverter.tolerance
}
