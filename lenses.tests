// Lenses and points for the other tests.

import math { tau }
import random { Rng }
import ./calibration { Calibration }
import ./point { Point }
import ./projection { Projection }
import ./rotation { Matrix }
import ./undistort { Inverter }

// With this camera, pixels and normalized coordinates are the same.
pub const unit_camera = Calibration { fx: 1.0, fy: 1.0, cx: 0.0, cy: 0.0 }

// A lens that first folds to either side of the line of its tangential terms, and not on it.
pub const off_axis_lens = Calibration { ..unit_camera, k1: 3.41, k2: -1.57, k3: 0.38, p2: 1.0 }

// A lens that folds on that line, with a dent in its outline there.
pub const dented_lens = Calibration { ..unit_camera, k1: 2.25, k2: -0.6, p2: 0.83 }

// The barrel lens of the README, without its tangential term. At 640 by 480, it folds before the
// corners, at a radius of 1.05409.
pub const camera_a = Calibration { fx: 500.0, fy: 500.0, cx: 320.0, cy: 240.0, k1: -0.3 }

// An ordinary lens on a camera of 5472 by 3648. A smaller image is a crop of its top left corner.
pub const camera_b = Calibration { fx: 4000.0, fy: 4000.0, cx: 2736.0, cy: 1824.0, k1: -0.1 }

// Its answers overshoot, so for a pixel on an edge they tend to land outside the image.
pub const pincushion = Calibration { ..camera_a, k1: 0.1 }

pub const no_turn: Matrix = [[1.0, 0.0, 0.0], [0.0, 1.0, 0.0], [0.0, 0.0, 1.0]]

// How strong the tangential terms are. Real lenses have slight ones.
pub table Tangential | limit: F64 {
  radial_only        | 0.0
  slight             | 0.005
  strong             | 0.1
  extreme            | 1.0
}

// Returns a barrel, pincushion or wavy lens on the unit camera.
pub fn random_lens(edit rng: Rng, strength: Tangential) -> Calibration {
  Calibration {
    ..unit_camera,
    k1: within(edit rng, 1.0),
    k2: if rng.chance(0.8) { within(edit rng, 0.5) } else { 0.0 },
    k3: if rng.chance(0.6) { within(edit rng, 0.2) } else { 0.0 },
    p1: within(edit rng, strength.limit),
    p2: within(edit rng, strength.limit),
  }
}

// Returns a lens on the unit camera whose coefficients are 0, or of any size from 1e-200 to 1e100.
pub fn lens_of_any_strength(edit rng: Rng) -> Calibration {
  Calibration {
    ..unit_camera,
    k1: any_coefficient(edit rng),
    k2: any_coefficient(edit rng),
    k3: any_coefficient(edit rng),
    p1: any_coefficient(edit rng),
    p2: any_coefficient(edit rng),
  }
}

fn any_coefficient(edit rng: Rng) -> F64 {
  sign = F64(rng.below(3) - 1)
  sign * at_any_scale(edit rng, 1e-200, 1e100)
}

// Puts a random lens on a camera for an image of this size. Its view may be wide or narrow, its
// pixels far from square, and its principal point outside the image.
pub fn random_camera(edit rng: Rng, strength: Tangential, size: Point) -> Calibration {
  fx = max(size.x, size.y) * at_any_scale(edit rng, 0.05, 20.0)
  Calibration {
    ..random_lens(edit rng, strength),
    fx,
    fy: fx * at_any_scale(edit rng, 0.1, 10.0),
    cx: size.x * (0.5 + within(edit rng, 1.0)),
    cy: size.y * (0.5 + within(edit rng, 1.0)),
  }
}

// Returns a lens like a real one, whose farthest corner is up to 45 degrees from the axis.
pub fn ordinary_camera(edit rng: Rng, size: Point, principal: Point) -> Calibration {
  rest = size - principal
  farthest = at(max(principal.x, rest.x), max(principal.y, rest.y)).length()
  fx = farthest * at_any_scale(edit rng, 1.0, 20.0)
  Calibration {
    fx,
    fy: fx * (1.0 + within(edit rng, 0.02)),
    cx: principal.x,
    cy: principal.y,
    k1: within(edit rng, 0.3),
    k2: within(edit rng, 0.1),
    k3: within(edit rng, 0.02),
    p1: within(edit rng, 0.003),
    p2: within(edit rng, 0.003),
  }
}

// Returns an inverter for an image of up to 20,000 pixels a side, whose tolerance is anything from
// 1e-12 of the longer side up to 100 pixels.
pub fn random_inverter(edit rng: Rng, strength: Tangential) -> Inverter {
  width = at_any_scale(edit rng, 1.0, 20_000.0).to_int_clamped()
  height = at_any_scale(edit rng, 1.0, 20_000.0).to_int_clamped()
  camera = random_camera(edit rng, strength, at(F64(width), F64(height)))
  tolerance = at_any_scale(edit rng, 1e-12 * F64(max(width, height)), 100.0)
  Inverter(camera, width, height, tolerance)
}

// Returns a random inverter whose image reaches a little past its fold on every side, or none if
// its lens doesn't fold nearby.
pub fn inverter_around_fold(edit rng: Rng, strength: Tangential) -> Inverter? {
  Inverter { calibration: camera, width, height, tolerance, .. } =
    random_inverter(edit rng, strength)
  lens = Calibration { ..camera, fx: 1.0, fy: 1.0, cx: 0.0, cy: 0.0 }
  radius = Inverter(lens, 1, 1).fold_radius()
  if radius > 3.0 { return none }

  reach = try circle(radius, 100).map(ray => lens.distort(ray).length()).max()
  half = at(F64(width), F64(height)) / 2.0
  focal = half / (1.1 * reach)
  fitted = Calibration { ..lens, fx: focal.x, fy: focal.y, cx: half.x, cy: half.y }
  Inverter(fitted, width, height, tolerance)
}

// The README's figure for an ordinary lens.
pub fn finest_tolerance(camera: Calibration, size: Point) -> F64 {
  width = max(size.x, camera.cx) - min(0.0, camera.cx)
  height = max(size.y, camera.cy) - min(0.0, camera.cy)
  2e-15 * max(width, height)
}

// Returns the same lens, measured in normalized units that are 2^exponent times as long. It moves
// each pixel just as before.
pub fn rescaled(lens: Calibration, exponent: Int) -> Calibration {
  Calibration {
    ..lens,
    fx: lens.fx.ldexp(exponent),
    fy: lens.fy.ldexp(exponent),
    k1: lens.k1.ldexp(2 * exponent),
    k2: lens.k2.ldexp(4 * exponent),
    k3: lens.k3.ldexp(6 * exponent),
    p1: lens.p1.ldexp(exponent),
    p2: lens.p2.ldexp(exponent),
  }
}

// Returns any rotation, with each entry off by up to `error`. That's close to the most allowed if
// it's left out.
pub fn random_rotation(edit rng: Rng, error: F64 = 0.00025) -> Matrix {
  var rows = no_turn
  for (i, j) in [(0, 1), (1, 2), (2, 0)] {
    turn = toward(tau * rng.float())
    for edit row in rows {
      (row[i], row[j]) = (row[i] * turn.x - row[j] * turn.y, row[i] * turn.y + row[j] * turn.x)
    }
  }

  for edit row in rows {
    for edit entry in row { entry += within(edit rng, error) }
  }

  rows
}

pub fn within(edit rng: Rng, limit: F64) -> F64 { (2.0 * rng.float() - 1.0) * limit }

// Returns a number from low to high, with each power of ten as likely as the next.
pub fn at_any_scale(edit rng: Rng, low: F64, high: F64) -> F64 {
  low * (high / low).pow(rng.float())
}

// Returns points that are evenly spaced on a circle about the origin.
pub fn circle(radius: F64, count: Size) -> List<Point> {
  List.filled_by(count, i => toward(tau * F64(i) / F64(count)) * radius)
}

pub fn toward(angle: F64) -> Point { Point { x: angle.cos(), y: angle.sin() } }

// The plain version: it counts how often a ray from the point crosses the outline.
pub fn is_inside(outline: [Point], point: Point) -> Bool {
  var crossings = 0
  for i, a in outline {
    b = outline[(i + 1) % outline.size]
    if (a.y > point.y) == (b.y > point.y) { continue }
    if a.x + (point.y - a.y) / (b.y - a.y) * (b.x - a.x) > point.x { crossings += 1 }
  }

  crossings % 2 == 1
}

pub fn at(x: F64, y: F64) -> Point { Point { x, y } }

pub fn lands_at(projection: Projection, x: F64, y: F64) -> Bool {
  projection is :distorted(pixel) and (pixel - at(x, y)).length() <= 1e-5
}
