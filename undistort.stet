// Turns the distorted pixel positions of a calibrated camera into ideal ones, and back.
//
// These are an inverter's calls, and the names of all the public types. A view's calls are in
// view.stet and turned_view.stet. solver.stet tells how an answer is found.

pub module

must not panic

import ./calibration
import ./definitions {
  distance, distorted, is_finite, is_fold_radius, is_in_rectangle, is_past_fold, radius_of,
  ray_along, stops_before_turning_back,
}
import ./fit
import ./flag
import ./fold { Circle }
import ./frame { Unturned }
import ./point
import ./projection
import ./rotation
import ./solver
import ./turned_view
import ./view

pub type Calibration = calibration.Calibration
pub type Point = point.Point
pub type Point3 = point.Point3
pub type Projection = projection.Projection
pub type ProjectionRefusal = projection.ProjectionRefusal
pub type View = view.View
pub type TableError = view.TableError
pub type Matrix = rotation.Matrix
pub type RotationError = rotation.RotationError
pub type TurnedView = turned_view.TurnedView
pub type TurnedOutcome = turned_view.TurnedOutcome
pub type TurnedRefusal = turned_view.TurnedRefusal
pub type Fit = fit.Fit
pub type FitError = fit.FitError

// In pixels.
pub const default_tolerance = 1e-6

// Finding the fold multiplies coefficients together, which mustn't overflow.
const max_coefficient = 1e100

// An ideal point is a pixel of a camera with the same focal lengths and principal point, and no
// distortion. From a view, it's a position in that view. It may lie outside the image or the view.
pub type Outcome = ideal(Point) | refused(Refusal)

pub type Refusal = outside_image | beyond_fold | no_convergence

Refusal is Shown {
  fn text(self) -> Text {
    match self {
      :outside_image => "the pixel is outside the image"
      :beyond_fold => "the pixel is beyond the radius where the lens model folds back"
      :no_convergence => "no point was found that lands within the tolerance"
    }
  }
}

pub type SetupError =
  | bad_focal_length
  | bad_principal_point
  | bad_coefficient
  | bad_image_size
  | bad_tolerance

SetupError is Shown {
  fn text(self) -> Text {
    match self {
      :bad_focal_length => "fx and fy must be finite and above 0"
      :bad_principal_point => "cx and cy must be finite"
      :bad_coefficient => "k1, k2, k3, p1 and p2 must be within {max_coefficient} of 0"
      :bad_image_size => "the image's width and height must be at least 1"
      :bad_tolerance => "the tolerance must be finite and above 0"
    }
  }
}

pub type Inverter {
  pub readonly calibration: Calibration,
  pub readonly width: Int,
  pub readonly height: Int,
  pub readonly tolerance: F64,
  // Whether any of the image is beyond the fold. The inverter still answers for the pixels that
  // aren't, but the calibration can't be trusted near the edges.
  pub readonly folds_before_corners: Bool,
  internal readonly fold: Circle?,
}
  claim @tolerance.is_finite()
  claim identical(@fold, fold.find(@calibration))

// The image runs from (0, 0) to (width, height), edges included. The tolerance is how far, in
// pixels, an answer may land from its pixel when it's distorted again.
pub fn Inverter.new(
  calibration: Calibration,
  width: Int,
  height: Int,
  tolerance: F64 = default_tolerance,
) -> Inverter fails SetupError {
  spec lens = calibration
  spec has_focal_lengths = every f in [lens.fx, lens.fy] { f.is_finite() and f > 0.0 }
  spec has_principal_point = lens.cx.is_finite() and lens.cy.is_finite()
  spec has_coefficients = every k in [lens.k1, lens.k2, lens.k3, lens.p1, lens.p2] {
    -1e100 <= k <= 1e100
  }

  spec has_size = width > 0 and height > 0
  spec has_tolerance = tolerance.is_finite() and tolerance > 0.0

  claim terminates
  claim succeeds
    == (has_focal_lengths
      and has_principal_point
      and has_coefficients
      and has_size
      and has_tolerance)

  // A reason always names something that's really wrong.
  claim if fails :bad_focal_length { not has_focal_lengths }
  claim if fails :bad_principal_point { not has_principal_point }
  claim if fails :bad_coefficient { not has_coefficients }
  claim if fails :bad_image_size { not has_size }
  claim if fails :bad_tolerance { not has_tolerance }

  claim if succeeds {
    identical(result.calibration, calibration)
      and (result.width, result.height) == (width, height)
      and identical(result.tolerance, tolerance)
  }

  claim if succeeds and result.folds_before_corners {
    any pixel: Point { result.undistort(pixel) is :refused(:beyond_fold) }
  }

  // That no other pixel is beyond the fold either is only tested.
  claim if succeeds and not result.folds_before_corners {
    every x in [0.0, F64(width)] {
      every y in [0.0, F64(height)] {
        result.undistort(Point { x, y }) is not :refused(:beyond_fold)
      }
    }
  }

  check_camera(calibration, width, height)
  if not is_positive(tolerance) { fail :bad_tolerance }

  unflagged = Inverter {
    calibration,
    width,
    height,
    tolerance,
    folds_before_corners: false,
    fold: fold.find(calibration),
  }

  Inverter { ..unflagged, folds_before_corners: flag.find_pixel_beyond_fold(unflagged) is not none }
}

// Returns how far from the optical axis the model stays one-to-one, in normalized ideal
// coordinates. It's infinite if the model never folds.
pub fn Inverter.fold_radius(self) -> F64 {
  claim result == F64.infinity() or is_fold_radius(@calibration, result)
  claim stops_before_turning_back(@calibration, result)

  @fold?.radius else F64.infinity()
}

// Returns the ideal point that the camera sees at this pixel, or the reason that there's none.
pub fn Inverter.undistort(self, pixel: Point) -> Outcome {
  spec in_image = is_in_rectangle(@width, @height, pixel)
  spec past_fold = is_past_fold(@calibration, @fold_radius(), pixel)

  claim terminates
  claim (result is :refused(:outside_image)) == not in_image
  claim (result is :refused(:beyond_fold)) == (in_image and past_fold)
  claim if result is :ideal(ideal) {
    distance(distorted(@calibration, ideal), pixel) <= @tolerance
  }

  claim if result is :ideal(ideal) { is_finite(ideal) }

  // Even if the test of the pixel were wrong, no answer would come from the far side of the fold.
  claim if result is :ideal(ideal) { radius_of(@calibration, ideal) <= @fold_radius() }

  @undistort_into(@calibration, pixel)
}

// Returns one outcome for each pixel, in the same order.
pub fn Inverter.undistort_all(self, pixels: [Point]) -> List<Outcome> {
  claim terminates
  claim result.size == pixels.size
  claim every i, pixel in pixels { identical(result[i], @undistort(pixel)) }

  pixels.map(pixel => @undistort(pixel))
}

// Returns the pixel at which the camera sees an ideal pixel, or the reason that it doesn't.
pub fn Inverter.project(self, ideal: Point) -> Projection {
  claim terminates
  claim projection.is_right_for_position(self, @calibration, ideal, result)

  // The harm to rule out is a point that's out of sight being drawn in the picture.
  claim if result is :distorted(pixel) {
    is_in_rectangle(@width, @height, pixel) and radius_of(@calibration, ideal) <= @fold_radius()
  }

  projection.of_position(self, @calibration, ideal)
}

// Returns one projection for each ideal pixel, in the same order.
pub fn Inverter.project_all(self, ideals: [Point]) -> List<Projection> {
  claim terminates
  claim result.size == ideals.size
  claim every i, ideal in ideals { identical(result[i], @project(ideal)) }

  ideals.map(ideal => @project(ideal))
}

// Returns the pixel at which the camera sees a point in its frame, or the reason that it doesn't.
pub fn Inverter.project_point(self, location: Point3) -> Projection {
  spec ray = ray_along(location)

  claim terminates
  claim projection.is_right_for_point(self, location, result)
  claim if result is :distorted(pixel) {
    is_in_rectangle(@width, @height, pixel)
      and location.z > 0.0
      and ray.x.hypot(ray.y) <= @fold_radius()
  }

  projection.of_point(self, location)
}

// Returns one projection for each point, in the same order.
pub fn Inverter.project_points(self, locations: [Point3]) -> List<Projection> {
  claim terminates
  claim result.size == locations.size
  claim every i, location in locations { identical(result[i], @project_point(location)) }

  locations.map(location => @project_point(location))
}

// Returns a view of this size whose focal lengths are the calibration's times one scale, and whose
// principal point is at the same fractions of its width and height.
pub fn Inverter.fit_view(self, width: Int, height: Int, kind: Fit) -> View fails FitError {
  spec lens = @calibration
  spec has_size = width > 0 and height > 0
  spec is_inside = 0.0 < lens.cx < F64(@width) and 0.0 < lens.cy < F64(@height)

  claim terminates
  claim (fails :bad_image_size) == not has_size
  claim (fails :principal_point_not_inside) == (has_size and not is_inside)
  claim if succeeds {
    identical(result.inverter, self) and (result.width, result.height) == (width, height)
  }

  claim if succeeds {
    identical(result.camera.cx, lens.cx * (F64(width) / F64(@width)))
      and identical(result.camera.cy, lens.cy * (F64(height) / F64(@height)))
  }

  claim if succeeds {
    any scale: F64 {
      identical(result.camera.fx, lens.fx * scale) and identical(result.camera.fy, lens.fy * scale)
    }
  }

  fit.find_view(self, width, height, kind)
}

internal fn check_camera(camera: Calibration, width: Int, height: Int) fails SetupError {
  claim if succeeds { width > 0 and height > 0 }

  Calibration { fx, fy, cx, cy, k1, k2, p1, p2, k3 } = camera
  if not (is_positive(fx) and is_positive(fy)) { fail :bad_focal_length }
  if not (cx.is_finite() and cy.is_finite()) { fail :bad_principal_point }
  if not [k1, k2, p1, p2, k3].all(k => k.abs() <= max_coefficient) { fail :bad_coefficient }
  if width < 1 or height < 1 { fail :bad_image_size }
}

fn is_positive(x: F64) -> Bool { x > 0.0 and x.is_finite() }

// Undistorts a pixel to a position in `camera`, whose coefficients are ignored.
internal fn Inverter.undistort_into(self, camera: Calibration, pixel: Point) -> Outcome {
  if not @is_in_image(pixel) { return :refused(:outside_image) }
  if @is_beyond_fold(pixel) { return :refused(:beyond_fold) }

  // Nothing is behind a frame that isn't turned, so a search can only fail by not converging.
  search = solver.find_answer(self, Unturned { inverter: self, camera }, pixel)
  if search is :found(ideal) { :ideal(ideal) } else { :refused(:no_convergence) }
}

// This is false for a NaN.
internal fn Inverter.is_in_image(self, pixel: Point) -> Bool {
  0.0 <= pixel.x <= F64(@width) and 0.0 <= pixel.y <= F64(@height)
}

internal fn Inverter.is_beyond_fold(self, pixel: Point) -> Bool {
  @fold is some(circle) and not circle.encloses(@calibration.normalize(pixel))
}
