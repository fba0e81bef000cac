// Rays in twice a float's precision, for the solver's last resort. In floats alone, Newton's method
// ends a few floats from a pixel's true solution, which can be enough to miss a very fine
// tolerance. A wide ray gets close enough that its position is that solution, rounded just once.

import ./calibration { Calibration }
import ./fold
import ./newton
import ./point { Point }
import ./rotation { Matrix }
import ./undistort { Inverter }
import ./wide { Wide }

// Most pixels take two steps. Next to the fold, a step only halves the error.
const max_steps = 50

// How far the first guess may miss, as a part of the target's distance from the center. That's
// thousands of floats, so Newton's method can reach it, and yet close enough for full steps.
const guess_precision = 1e-12

// The search ends at a step that's this small a part of the ray. It's a hundred-millionth of a
// float's spacing, too little to matter to the rounding, and far above a Wide's own error of 1e-32.
const final_precision = 1e-24

// The ray (x, y, 1).
pub type WideRay { x: Wide, y: Wide }

// Returns the ray that distorts to a pixel that's inside the fold. The caller has to check it.
pub fn of_pixel(inverter: Inverter, pixel: Point) -> WideRay {
  lens = inverter.calibration
  target_x = Wide(pixel.x).minus(Wide(lens.cx)).over(Wide(lens.fx))
  target_y = Wide(pixel.y).minus(Wide(lens.cy)).over(Wide(lens.fy))
  start = first_guess(lens, inverter.fold_radius(), lens.normalize(pixel))

  var ray = WideRay { x: Wide(start.x), y: Wide(start.y) }
  for _ in 0..max_steps {
    (x, y) = ray.distorted_by(lens)
    near = Point { x: ray.x.high, y: ray.y.high }
    miss = Point { x: target_x.minus(x).high, y: target_y.minus(y).high }
    step = newton.step_from(lens, near, miss)
    ray = WideRay { x: ray.x.plus(Wide(step.x)), y: ray.y.plus(Wide(step.y)) }
    if not (step.length() > final_precision * near.length()) { break }
  }

  ray
}

// Returns the nearest floats to this ray's position in a camera, whose coefficients are ignored.
pub fn WideRay.position_in(self, camera: Calibration) -> Point {
  Point {
    x: @x.times(Wide(camera.fx)).plus(Wide(camera.cx)).high,
    y: @y.times(Wide(camera.fy)).plus(Wide(camera.cy)).high,
  }
}

// Returns the ray that a matrix takes this one to, or its opposite if that points backward.
pub fn WideRay.turned(self, rows: Matrix) -> WideRay {
  depth = @dot(rows[2])
  WideRay { x: @dot(rows[0]).over(depth), y: @dot(rows[1]).over(depth) }
}

fn WideRay.dot(self, row: [F64; 3]) -> Wide {
  @x.times(Wide(row[0])).plus(@y.times(Wide(row[1]))).plus(Wide(row[2]))
}

// Returns a ray that's so close to the solution that no step from it needs to be shortened.
fn first_guess(lens: Calibration, fold_radius: F64, target: Point) -> Point {
  aim = guess_precision * target.length()
  found = newton.solve(lens, target, Point { x: 0.0, y: 0.0 }, fold_radius, aim)
  (x, y) = lens.distort_normalized(found.x, found.y)
  if (Point { x, y } - target).length() <= aim { return found }

  fold.locate(lens, fold_radius, target)
}

// As in fold.stet, the model sends u to u (R + 2 q·u) + r² q, where q = (p2, p1).
fn WideRay.distorted_by(self, lens: Calibration) -> (Wide, Wide) {
  r2 = @x.times(@x).plus(@y.times(@y))
  var radial = Wide(lens.k3)
  for k in [lens.k2, lens.k1, 1.0] { radial = radial.times(r2).plus(Wide(k)) }
  factor = radial.plus(@dot([2.0 * lens.p2, 2.0 * lens.p1, 0.0]))
  (@x.times(factor).plus(r2.times(Wide(lens.p2))), @y.times(factor).plus(r2.times(Wide(lens.p1))))
}
