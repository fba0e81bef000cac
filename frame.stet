// What the solver needs to know about the camera that an answer is a position in. Rays are in the
// calibrated camera's normalized coordinates, whichever way a frame looks.

import ./calibration { Calibration }
import ./definitions { is_finite }
import ./point { Point }
import ./projection { Projection }
import ./undistort { Inverter }
import ./wide_ray { WideRay }

pub trait Frame {
  is_turned(self) -> Bool

  // Returns the position that looks along a ray.
  position_along(self, ray: Point) -> Point

  // Returns the nearest floats to the position that looks along a ray.
  nearest_position(self, ray: WideRay) -> Point

  // Returns the ray that a position looks along, or none if it doesn't look ahead of the camera.
  ray_of(self, position: Point) -> Point?
    claim if result is some(ray) and is_finite(ray) { is_finite(position) }

  // Whether a ray is 90 degrees or more from where the frame looks.
  is_behind(self, ray: Point) -> Bool

  // Returns what a caller gets by projecting a position.
  projection_of(self, position: Point) -> Projection
}

// The frame of an inverter's ideal points, or of a view that isn't turned. The camera's
// coefficients are ignored. The only other frame is a TurnedView.
pub data Unturned { inverter: read Inverter, camera: read Calibration }

pub Unturned is Frame {
  fn is_turned(self) -> Bool { false }

  fn position_along(self, ray: Point) -> Point { @camera.to_pixel(ray) }

  fn nearest_position(self, ray: WideRay) -> Point { ray.position_in(@camera) }

  fn ray_of(self, position: Point) -> Point? { @camera.normalize(position) }

  fn is_behind(self, _ray: Point) -> Bool { false }

  fn projection_of(self, position: Point) -> Projection {
    projection.of_position(@inverter, @camera, position)
  }
}
