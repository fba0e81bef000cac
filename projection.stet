// The forward direction, which applies the model only to what the camera can see.

import ./calibration { Calibration }
import ./definitions { distorted_ray, is_finite, is_in_rectangle, normalized, ray_along }
import ./point { Point, Point3 }
import ./undistort { Inverter }

pub type Projection = distorted(Point) | refused(ProjectionRefusal)

// This is apart from Refusal, since a new case there would break its callers' matches.
pub type ProjectionRefusal = outside_image | behind_camera | beyond_fold

pub ProjectionRefusal is Shown {
  fn text(self) -> Text {
    match self {
      :outside_image => "the point is outside the image"
      :behind_camera => "the point is behind the camera"
      :beyond_fold => "the point is beyond the radius where the lens model folds back"
    }
  }
}

// Projects a position in a camera that has no distortion.
pub fn of_position(inverter: Inverter, camera: Calibration, position: Point) -> Projection {
  if not (position.x.is_finite() and position.y.is_finite()) { return :refused(:outside_image) }

  of_ray(inverter, camera.normalize(position))
}

pub fn of_point(inverter: Inverter, point: Point3) -> Projection {
  Point3 { x, y, z } = point
  if not (x.is_finite() and y.is_finite() and z.is_finite()) { return :refused(:outside_image) }
  if z <= 0.0 { return :refused(:behind_camera) }

  of_ray(inverter, Point { x, y } / z)
}

// A ray that has overflowed is beyond any fold. With no fold, its pixel overflows too.
pub fn of_ray(inverter: Inverter, ray: Point) -> Projection {
  claim is_right_for_ray(inverter, ray, result)

  if not (ray.length() <= inverter.fold_radius()) { return :refused(:beyond_fold) }

  pixel = inverter.calibration.distort_ray(ray)
  if inverter.is_in_image(pixel) { :distorted(pixel) } else { :refused(:outside_image) }
}

pub spec fn is_right_for_position(
  inverter: Inverter,
  camera: Calibration,
  position: Point,
  projection: Projection,
) -> Bool {
  if is_finite(position) {
    is_right_for_ray(inverter, normalized(camera, position), projection)
  } else {
    projection is :refused(:outside_image)
  }
}

pub spec fn is_right_for_point(inverter: Inverter, point: Point3, projection: Projection) -> Bool {
  if not (point.x.is_finite() and point.y.is_finite() and point.z.is_finite()) {
    projection is :refused(:outside_image)
  } else if point.z <= 0.0 {
    projection is :refused(:behind_camera)
  } else {
    is_right_for_ray(inverter, ray_along(point), projection)
  }
}

spec fn is_right_for_ray(inverter: Inverter, ray: Point, projection: Projection) -> Bool {
  expected = distorted_ray(inverter.calibration, ray)
  if not (ray.x.hypot(ray.y) <= inverter.fold_radius()) {
    projection is :refused(:beyond_fold)
  } else if is_in_rectangle(inverter.width, inverter.height, expected) {
    projection is :distorted(pixel) and identical(pixel, expected)
  } else {
    projection is :refused(:outside_image)
  }
}
