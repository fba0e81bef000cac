// Turns the distorted pixel positions of a calibrated camera into ideal ones.

pub module

import ./calibration
import ./point

pub type Calibration = calibration.Calibration
pub type Point = point.Point
