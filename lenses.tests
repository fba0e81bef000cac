// Lenses and points for the other tests.

import math { tau }
import random { Rng }
import ./calibration { Calibration }
import ./point { Point }

// With this camera, pixels and normalized coordinates are the same.
pub const unit_camera = Calibration { fx: 1.0, fy: 1.0, cx: 0.0, cy: 0.0 }

// A lens that first folds to either side of the line of its tangential terms, and not on it.
pub const off_axis_lens = Calibration { ..unit_camera, k1: 3.41, k2: -1.57, k3: 0.38, p2: 1.0 }

// How strong the tangential terms are. Real lenses have slight ones.
pub table Tangential | limit: F64 {
  radial_only        | 0.0
  slight             | 0.005
  strong             | 0.1
  extreme            | 1.0
}

// Returns a barrel, pincushion or wavy lens on the unit camera.
pub fn random_lens(edit rng: Rng, strength: Tangential) -> Calibration {
  Calibration {
    ..unit_camera,
    k1: within(edit rng, 1.0),
    k2: if rng.chance(0.8) { within(edit rng, 0.5) } else { 0.0 },
    k3: if rng.chance(0.6) { within(edit rng, 0.2) } else { 0.0 },
    p1: within(edit rng, strength.limit),
    p2: within(edit rng, strength.limit),
  }
}

// Returns the same lens, measured in normalized units that are 2^exponent times as long. It moves
// each pixel just as before.
pub fn rescaled(lens: Calibration, exponent: Int) -> Calibration {
  Calibration {
    ..lens,
    fx: lens.fx.ldexp(exponent),
    fy: lens.fy.ldexp(exponent),
    k1: lens.k1.ldexp(2 * exponent),
    k2: lens.k2.ldexp(4 * exponent),
    k3: lens.k3.ldexp(6 * exponent),
    p1: lens.p1.ldexp(exponent),
    p2: lens.p2.ldexp(exponent),
  }
}

fn within(edit rng: Rng, limit: F64) -> F64 { (2.0 * rng.float() - 1.0) * limit }

// Returns points that are evenly spaced on a circle about the origin.
pub fn circle(radius: F64, count: Size) -> List<Point> {
  List.filled_by(count, i => {
    angle = tau * F64(i) / F64(count)
    Point { x: angle.cos(), y: angle.sin() } * radius
  })
}
