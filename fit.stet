// Fits a view to what an inverter's camera sees, by bisecting on the scale of its focal lengths.
//
// It's enough to look at the border of the view's rectangle. If all of the border projects, so does
// the inside, since the model is one-to-one there. If none of it does, no ray outside it does,
// since the rays that project are all in one piece. That's because the fold's outline, even with a
// dent, is crossed only once by any line out from the principal point, and so is the image's.

import ./bisection
import ./fit_border
import ./calibration { Calibration }
import ./point { Point }
import ./undistort { Inverter }
import ./view { View }

// How far the scale keeps to the safe side of the best one, so that rounding can't spoil a ray at
// the very edge. It's half of the 0.1% that's allowed.
const margin = 0.0005

pub type Fit =
  | filled  // The widest view in which every position projects
  | whole   // The narrowest view that holds every ray that projects

pub type FitError = bad_image_size | principal_point_not_inside | out_of_float_range

pub FitError is Shown {
  fn text(self) -> Text {
    match self {
      :bad_image_size => "the view's width and height must be at least 1"
      :principal_point_not_inside => "the principal point must be strictly inside the image"
      :out_of_float_range => "floats can't hold the fitted view"
    }
  }
}

pub fn find_view(inverter: Inverter, width: Int, height: Int, kind: Fit) -> View fails FitError {
  lens = inverter.calibration
  if width < 1 or height < 1 { fail :bad_image_size }
  if not (0.0 < lens.cx < F64(inverter.width) and 0.0 < lens.cy < F64(inverter.height)) {
    fail :principal_point_not_inside
  }

  size = Point { x: F64(width), y: F64(height) }
  best = bisection.last_where(0.0, F64.infinity(), scale => {
    camera = camera_at(inverter, size, scale)
    (top_left, bottom_right) = corner_rays(camera, size)
    match kind {
      :filled => not fit_border.all_projects(inverter, top_left, bottom_right)
      :whole => fit_border.none_projects(inverter, top_left, bottom_right + overhang(camera, size))
    }
  })

  // Both have to be held, or the search may have stopped at an overflow and not at the best scale.
  wider = camera_at(inverter, size, best * (1.0 - margin))
  narrower = camera_at(inverter, size, best * (1.0 + margin))
  if not (floats_hold(wider, size) and floats_hold(narrower, size)) { fail :out_of_float_range }

  Calibration { fx, fy, cx, cy, .. } = match kind {
    :filled => narrower
    :whole => wider
  }

  View(inverter, fx, fy, cx, cy, width, height) catch _ { fail :out_of_float_range }
}

fn camera_at(inverter: Inverter, size: Point, scale: F64) -> Calibration {
  lens = inverter.calibration
  Calibration {
    fx: lens.fx * scale,
    fy: lens.fy * scale,
    cx: lens.cx * (size.x / F64(inverter.width)),
    cy: lens.cy * (size.y / F64(inverter.height)),
  }
}

fn corner_rays(camera: Calibration, size: Point) -> (Point, Point) {
  (camera.normalize(Point { x: 0.0, y: 0.0 }), camera.normalize(size))
}

// How far past the right and bottom edges a ray still rounds onto them. Rays do that in the image
// too, and it matters if the principal point is within a few thousand floats of an edge.
fn overhang(camera: Calibration, size: Point) -> Point {
  next = Point { x: size.x.nextafter(F64.infinity()), y: size.y.nextafter(F64.infinity()) }
  (next - size) / 2.0 / Point { x: camera.fx, y: camera.fy }
}

// Whether the focal lengths, and the edges' distances from the axis, have a float's full precision.
fn floats_hold(camera: Calibration, size: Point) -> Bool {
  (top_left, bottom_right) = corner_rays(camera, size)
  lengths = [camera.fx, camera.fy, -top_left.x, -top_left.y, bottom_right.x, bottom_right.y]
  lengths.all(length => F64.smallest_normal() <= length <= F64.max_value())
}
