// Inverts the model by Newton iteration, in normalized coordinates.

import extra/dual { Dual }
import ./calibration { Calibration }
import ./point { Point }

// Most points take about four steps. Next to the fold, a step only halves the error.
const max_steps = 100

// Where the Jacobian is all but singular, a step can be some 2^53 times too long.
const max_halvings = 100

// How a distorted point moves as its ideal point moves along each axis. These are the columns.
type Jacobian { along_x: Point, along_y: Point }

// A guess at the ideal point, with what the model does there.
type Estimate {
  point: Point,
  miss: Point,  // From where the point lands to the target
  jacobian: Jacobian,
}

// Starting from `start`, looks within `radius` of the center for a point that distorts to within
// `tolerance` of `target`. It returns the best that it found, which the caller has to check.
pub fn solve(lens: Calibration, target: Point, start: Point, radius: F64, tolerance: F64) -> Point {
  var estimate = estimate_at(lens, start, target)
  for _ in 0..max_steps {
    if estimate.squared_miss() <= tolerance * tolerance { break }
    estimate = improve(lens, estimate, target, radius) else break
  }

  estimate.point
}

// Returns the full Newton step for a miss that the caller has worked out.
pub fn step_from(lens: Calibration, point: Point, miss: Point) -> Point {
  (_, Jacobian { along_x, along_y }) = linearize(lens, point)

  // Scaling leaves the step as it is, and keeps the determinant from overflowing.
  scale = along_x.length()
  Jacobian { along_x: along_x / scale, along_y: along_y / scale }.step_for(miss / scale)
}

// Takes one Newton step. A full one can cross the fold and settle on a second solution there, or
// overshoot and cycle, so it's halved until it stays inside and lands nearer.
fn improve(lens: Calibration, estimate: Estimate, target: Point, radius: F64) -> Estimate? {
  var step = estimate.jacobian.step_for(estimate.miss)
  for _ in 0..max_halvings {
    point = estimate.point + step
    if point.dot(point) < radius * radius {
      next = estimate_at(lens, point, target)
      if next.squared_miss() < estimate.squared_miss() and next.jacobian.determinant() > 0.0 {
        return next
      }
    }

    step = step / 2.0
  }

  none
}

fn estimate_at(lens: Calibration, point: Point, target: Point) -> Estimate {
  (landing, jacobian) = linearize(lens, point)
  Estimate { point, miss: target - landing, jacobian }
}

fn Estimate.squared_miss(self) -> F64 { @miss.dot(@miss) }

// Returns where the model sends a point, and its exact Jacobian there.
fn linearize(lens: Calibration, point: Point) -> (Point, Jacobian) {
  [ideal_x, ideal_y] = Dual.variables([point.x, point.y])
  (x, y) = lens.distort_normalized(ideal_x, ideal_y)
  along_x = Point { x: x.d[0], y: y.d[0] }
  along_y = Point { x: x.d[1], y: y.d[1] }
  (Point { x: x.v, y: y.v }, Jacobian { along_x, along_y })
}

fn Jacobian.determinant(self) -> F64 { cross(@along_x, @along_y) }

// Solves Jacobian * step = miss, by Cramer's rule.
fn Jacobian.step_for(self, miss: Point) -> Point {
  Point { x: cross(miss, @along_y), y: cross(@along_x, miss) } / @determinant()
}

fn cross(a: Point, b: Point) -> F64 { a.x * b.y - a.y * b.x }
