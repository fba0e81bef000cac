// The cameras, and the inverter and the view, that several tests use.

import /calibration { Calibration }
import /undistort { Inverter }
import /view { View }

// With this camera, pixels and normalized coordinates are the same.
pub const unit_camera = Calibration { fx: 1.0, fy: 1.0, cx: 0.0, cy: 0.0 }

// A camera of 640 by 480 with no distortion.
pub const pinhole = Calibration { fx: 500.0, fy: 500.0, cx: 320.0, cy: 240.0 }

// The barrel lens of the README, without its tangential term. At 640 by 480, it folds before the
// corners, at a radius of 1.05409.
pub const barrel = Calibration { ..pinhole, k1: -0.3 }

// It folds at r = 2/3, which it sends to 4/9. That's 222.2 pixels from the principal point.
pub const strong_barrel = Calibration { ..pinhole, k1: -0.75 }

// Its answers overshoot, so for a pixel on an edge they tend to land outside the image.
pub const pincushion = Calibration { ..pinhole, k1: 0.1 }

// A real lens with every coefficient, on a camera of 752 by 480. It never folds.
pub const webcam = Calibration {
  fx: 458.654,
  fy: 457.296,
  cx: 367.215,
  cy: 248.375,
  k1: -0.2834,
  k2: 0.074,
  p1: 0.0002,
  p2: -0.0011,
  k3: 0.001,
}

// An ordinary lens on a camera of 5472 by 3648. A smaller image is a crop of its top left corner.
pub const large_sensor = Calibration { fx: 4000.0, fy: 4000.0, cx: 2736.0, cy: 1824.0, k1: -0.1 }

// A lens that first folds to either side of the line of its tangential terms, and not on it.
pub const off_axis_lens = Calibration { ..unit_camera, k1: 3.41, k2: -1.57, k3: 0.38, p2: 1.0 }

// A lens that folds on that line, with a dent in its outline there.
pub const dented_lens = Calibration { ..unit_camera, k1: 2.25, k2: -0.6, p2: 0.83 }

pub fn barrel_inverter() -> Inverter { Inverter(barrel, 640, 480) }

// Returns a view that sees what `pinhole` does, at 320 by 240.
pub fn half_size_view(inverter: Inverter = barrel_inverter()) -> View {
  View(inverter, 250.0, 250.0, 160.0, 120.0, 320, 240)
}

// Returns an inverter whose image holds every normalized point within `reach` of the center.
pub fn inverter_reaching(lens: Calibration, reach: F64) -> Inverter {
  focal = 1000.0 / reach
  Inverter(Calibration { ..lens, fx: focal, fy: 0.7 * focal, cx: 1100.0, cy: 800.0 }, 2200, 1600)
}

// Returns the same lens, measured in normalized units that are 2^exponent times as long. It moves
// each pixel just as before.
pub fn rescaled(lens: Calibration, exponent: Int) -> Calibration {
  Calibration {
    ..lens,
    fx: lens.fx.ldexp(exponent),
    fy: lens.fy.ldexp(exponent),
    k1: lens.k1.ldexp(2 * exponent),
    k2: lens.k2.ldexp(4 * exponent),
    k3: lens.k3.ldexp(6 * exponent),
    p1: lens.p1.ldexp(exponent),
    p2: lens.p2.ldexp(exponent),
  }
}
