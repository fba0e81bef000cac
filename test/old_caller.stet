// Names every field and every case that a program could before views were turned. It stops building
// if one is added, and so would such a program.

import undistort { Calibration, Inverter, Point, View }

fn main() -> u8 {
  lens = Calibration { fx: 500.0, fy: 500.0, cx: 320.0, cy: 240.0, k1: -0.3 }
  view = View(Inverter(lens, 640, 480), 250.0, 250.0, 160.0, 120.0, 320, 240) catch e {
    return match e {
      :bad_focal_length | :bad_principal_point | :bad_coefficient => 1
      :bad_image_size | :bad_tolerance => 1
    }
  }

  View { inverter: _, camera: _, width: _, height: _ } = view
  pixel = match view.project(Point { x: 160.0, y: 120.0 }) {
    :distorted(found) => found
    :refused(:outside_image | :behind_camera | :beyond_fold) => return 1
  }

  match view.undistort(pixel) {
    :ideal(position) => if position == Point { x: 160.0, y: 120.0 } { 0 } else { 1 }
    :refused(:outside_image | :beyond_fold | :no_convergence) => 1
  }
}
