// The plain version of a pixel's solution, in big integers, for the other tests.

import big { Integer }
import random { Rng }
import /calibration { Calibration }
import /point { Point }
import /rotation { Matrix }
import /undistort { Inverter }
import ./geometry { at }
import ./random_numbers { at_any_scale }

// The numbers here count units of 2^-200.
const places = 200

// A pixel, with a ray that's close to its solution.
pub data Sighting { pixel: Point, ray: Point }

// Returns a sighting that may be right next to the fold, or none if it missed the image.
pub fn random_sighting(edit rng: Rng, inverter: Inverter) -> Sighting? {
  lens = inverter.calibration
  aim = lens.normalize(at(F64(inverter.width) * rng.float(), F64(inverter.height) * rng.float()))
  radius = min(aim.length(), inverter.fold_radius() * (1.0 - at_any_scale(edit rng, 1e-5, 0.1)))
  ray = aim * (radius / aim.length())
  :distorted(pixel) = inverter.project(lens.to_pixel(ray)) else return none
  Sighting { pixel, ray }
}

// Returns the nearest floats to the position at which a turned camera truly sees the pixel.
pub fn rounded_solution(
  lens: Calibration,
  sighting: Sighting,
  camera: Calibration,
  rows: Matrix,
) -> Point {
  (across, down) =
    (slope(lens, sighting.ray, at(1.0, 0.0)), slope(lens, sighting.ray, at(0.0, 1.0)))
  determinant = across.x * down.y - across.y * down.x
  var x = fixed(sighting.ray.x), y = fixed(sighting.ray.y)
  for _ in 0..8 {
    u = distorted(lens, x, y, lens.p1, lens.p2, lens.fx).add(fixed(lens.cx))
    v = distorted(lens, y, x, lens.p2, lens.p1, lens.fy).add(fixed(lens.cy))
    miss = at(rounded(fixed(sighting.pixel.x).sub(u)), rounded(fixed(sighting.pixel.y).sub(v)))
    x = x.add(fixed((miss.x * down.y - miss.y * down.x) / determinant))
    y = y.add(fixed((miss.y * across.x - miss.x * across.y) / determinant))
  }

  seen = rows.map(row => times(fixed(row[0]), x).add(times(fixed(row[1]), y)).add(fixed(row[2])))
  at(
    coordinate(seen[0], seen[2], camera.fx, camera.cx),
    coordinate(seen[1], seen[2], camera.fy, camera.cy),
  )
}

fn slope(lens: Calibration, ray: Point, direction: Point) -> Point {
  (lens.distort_ray(ray + direction * 1e-6) - lens.distort_ray(ray - direction * 1e-6)) / 2e-6
}

// Returns focal (a R + 2 p a b + q (r² + 2 a²)), which is either coordinate of the README's model.
fn distorted(lens: Calibration, a: Integer, b: Integer, p: F64, q: F64, focal: F64) -> Integer {
  r2 = times(a, a).add(times(b, b))
  var radial = fixed(0.0)
  for k in [lens.k3, lens.k2, lens.k1, 1.0] { radial = times(radial, r2).add(fixed(k)) }
  tangential =
    times(fixed(2.0 * p), times(a, b)).add(times(fixed(q), r2.add(times(a, a).mul_int(2))))
  times(fixed(focal), times(a, radial).add(tangential))
}

fn coordinate(part: Integer, depth: Integer, focal: F64, principal: F64) -> F64 {
  position = times(part, fixed(focal)).add(times(depth, fixed(principal)))
  position.divide_to_float(depth) else panic("the ray is square to the view's side")
}

fn times(a: Integer, b: Integer) -> Integer { a.mul(b).shr(places) }

fn fixed(x: F64) -> Integer {
  Integer.from_float(x.ldexp(places)) else panic("{x} is too large")
}

fn rounded(x: Integer) -> F64 { (x.to_float() else panic("{x} is too large")).ldexp(-places) }
