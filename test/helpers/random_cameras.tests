// Random lenses, cameras and inverters.

import random { Rng }
import /calibration { Calibration }
import /point { Point }
import /undistort { Inverter }
import ./cameras { unit_camera }
import ./geometry { at, circle }
import ./random_numbers { at_any_scale, within }

// How strong the tangential terms are. Real lenses have slight ones.
pub table Tangential | limit: F64 {
  radial_only        | 0.0
  slight             | 0.005
  strong             | 0.1
  extreme            | 1.0
}

// Returns a barrel, pincushion or wavy lens on the unit camera.
pub fn random_lens(edit rng: Rng, strength: Tangential) -> Calibration {
  Calibration {
    ..unit_camera,
    k1: within(edit rng, 1.0),
    k2: if rng.chance(0.8) { within(edit rng, 0.5) } else { 0.0 },
    k3: if rng.chance(0.6) { within(edit rng, 0.2) } else { 0.0 },
    p1: within(edit rng, strength.limit),
    p2: within(edit rng, strength.limit),
  }
}

// Returns a lens on the unit camera whose coefficients are 0, or of any size from 1e-200 to 1e100.
pub fn lens_of_any_strength(edit rng: Rng) -> Calibration {
  Calibration {
    ..unit_camera,
    k1: any_coefficient(edit rng),
    k2: any_coefficient(edit rng),
    k3: any_coefficient(edit rng),
    p1: any_coefficient(edit rng),
    p2: any_coefficient(edit rng),
  }
}

fn any_coefficient(edit rng: Rng) -> F64 {
  sign = F64(rng.below(3) - 1)
  sign * at_any_scale(edit rng, 1e-200, 1e100)
}

// Puts a random lens on a camera for an image of this size. Its view may be wide or narrow, its
// pixels far from square, and its principal point outside the image.
pub fn random_camera(edit rng: Rng, strength: Tangential, size: Point) -> Calibration {
  fx = max(size.x, size.y) * at_any_scale(edit rng, 0.05, 20.0)
  Calibration {
    ..random_lens(edit rng, strength),
    fx,
    fy: fx * at_any_scale(edit rng, 0.1, 10.0),
    cx: size.x * (0.5 + within(edit rng, 1.0)),
    cy: size.y * (0.5 + within(edit rng, 1.0)),
  }
}

// Returns a lens like a real one, whose farthest corner is up to 45 degrees from the axis.
pub fn ordinary_camera(edit rng: Rng, size: Point, principal: Point) -> Calibration {
  rest = size - principal
  farthest = at(max(principal.x, rest.x), max(principal.y, rest.y)).length()
  fx = farthest * at_any_scale(edit rng, 1.0, 20.0)
  Calibration {
    fx,
    fy: fx * (1.0 + within(edit rng, 0.02)),
    cx: principal.x,
    cy: principal.y,
    k1: within(edit rng, 0.3),
    k2: within(edit rng, 0.1),
    k3: within(edit rng, 0.02),
    p1: within(edit rng, 0.003),
    p2: within(edit rng, 0.003),
  }
}

// Returns an inverter for an image of up to 20,000 pixels a side, whose tolerance is anything from
// 1e-12 of the longer side up to 100 pixels.
pub fn random_inverter(edit rng: Rng, strength: Tangential) -> Inverter {
  width = at_any_scale(edit rng, 1.0, 20_000.0).to_int_clamped()
  height = at_any_scale(edit rng, 1.0, 20_000.0).to_int_clamped()
  camera = random_camera(edit rng, strength, at(F64(width), F64(height)))
  tolerance = at_any_scale(edit rng, 1e-12 * F64(max(width, height)), 100.0)
  Inverter(camera, width, height, tolerance)
}

// Returns a random inverter whose image reaches a little past its fold on every side, or none if
// its lens doesn't fold nearby.
pub fn inverter_around_fold(edit rng: Rng, strength: Tangential) -> Inverter? {
  Inverter { calibration: camera, width, height, tolerance, .. } =
    random_inverter(edit rng, strength)
  lens = Calibration { ..camera, fx: 1.0, fy: 1.0, cx: 0.0, cy: 0.0 }
  radius = Inverter(lens, 1, 1).fold_radius()
  if radius > 3.0 { return none }

  reach = try circle(radius, 100).map(ray => lens.distort(ray).length()).max()
  half = at(F64(width), F64(height)) / 2.0
  focal = half / (1.1 * reach)
  fitted = Calibration { ..lens, fx: focal.x, fy: focal.y, cx: half.x, cy: half.y }
  Inverter(fitted, width, height, tolerance)
}
