// What building an inverter accepts, and how it rejects the rest.

import undistort { Calibration, Inverter, default_tolerance }
import ./helpers/cameras { barrel, pinhole, webcam }
import ./helpers/geometry { at }

test "the tolerance is a millionth of a pixel if it's left out" {
  expect default_tolerance == 1e-6
  expect Inverter(webcam, 752, 480).tolerance == 1e-6
}

test "a setup that makes no sense is rejected, with the reason" {
  for bad in [0.0, -1.0, F64.nan(), F64.infinity()] {
    expect Inverter(Calibration { ..pinhole, fx: bad }, 640, 480) fails :bad_focal_length
    expect Inverter(Calibration { ..pinhole, fy: bad }, 640, 480) fails :bad_focal_length
    expect Inverter(pinhole, 640, 480, bad) fails :bad_tolerance
  }

  for bad in [F64.nan(), -F64.infinity()] {
    expect Inverter(Calibration { ..pinhole, cx: bad }, 640, 480) fails :bad_principal_point
    expect Inverter(Calibration { ..pinhole, cy: bad }, 640, 480) fails :bad_principal_point
  }

  for bad in [F64.nan(), F64.infinity(), -1e101] {
    expect Inverter(Calibration { ..pinhole, k1: bad }, 640, 480) fails :bad_coefficient
    expect Inverter(Calibration { ..pinhole, k2: bad }, 640, 480) fails :bad_coefficient
    expect Inverter(Calibration { ..pinhole, k3: bad }, 640, 480) fails :bad_coefficient
    expect Inverter(Calibration { ..pinhole, p1: bad }, 640, 480) fails :bad_coefficient
    expect Inverter(Calibration { ..pinhole, p2: bad }, 640, 480) fails :bad_coefficient
  }

  expect Inverter(pinhole, 0, 480) fails :bad_image_size
  expect Inverter(pinhole, 640, 0) fails :bad_image_size
}

fn setup_message(camera: Calibration, width: Int, tolerance: F64) -> Text {
  _ = Inverter(camera, width, 480, tolerance) catch e { return "{e}" }
  panic("the setup was accepted")
}

test "a setup with several faults is rejected for the first, in words" {
  var camera = Calibration { ..barrel, fx: 0.0, cx: F64.nan(), k1: 1e101 }
  expect setup_message(camera, 0, 0.0) == "fx and fy must be finite and above 0"
  camera.fx = 500.0
  expect setup_message(camera, 0, 0.0) == "cx and cy must be finite"
  camera.cx = 320.0
  expect setup_message(camera, 0, 0.0) == "k1, k2, k3, p1 and p2 must be within 1e+100 of 0"
  camera.k1 = -0.3
  expect setup_message(camera, 0, 0.0) == "the image's width and height must be at least 1"
  expect setup_message(camera, 640, 0.0) == "the tolerance must be finite and above 0"
}

test "an image can be one pixel, with its principal point elsewhere" {
  expect Inverter(webcam, 1, 1).undistort(at(0.5, 0.5)) is :ideal(_)
}
