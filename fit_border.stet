// Decides, for fit.stet, whether the rays on the border of a view's rectangle project, without
// sampling them. Rays are in normalized coordinates.
//
// Along a line of rays, each coordinate of the distorted point is a polynomial. Cut where those
// turn, a segment falls into stretches on which the pixel moves one way in x and one way in y.

import ./bisection
import ./calibration { Calibration }
import ./point { Point }
import ./polynomial
import ./projection
import ./undistort { Inverter }

// One of the border's eight pieces, from a side's point nearest the axis to a corner. Counting from
// there, and not from a corner, keeps the precision near the axis however long the side is.
type Segment {
  start: Point,
  direction: Point,  // Of length 1, at right angles to `start`
  length: F64,
}

// Whether every ray on the border projects. The corners have to be on either side of the axis.
pub fn all_projects(inverter: Inverter, top_left: Point, bottom_right: Point) -> Bool {
  segments_of_border(top_left, bottom_right).all(segment => {
    segment.cuts(inverter.calibration).all(along => {
      projection.of_ray(inverter, segment.ray_at(along)) is :distorted(_)
    })
  })
}

// Whether no ray on the border projects. The corners have to be on either side of the axis.
pub fn none_projects(inverter: Inverter, top_left: Point, bottom_right: Point) -> Bool {
  segments_of_border(top_left, bottom_right).all(segment => segment.misses_image(inverter))
}

fn Segment.misses_image(self, inverter: Inverter) -> Bool {
  if not is_modeled(inverter, @start) { return true }

  length = bisection.last_where(0.0, @length, along => is_modeled(inverter, @ray_at(along)))
  cuts = Segment { ..self, length }.cuts(inverter.calibration)
  for i in 1..cuts.size {
    // On one stretch, the pixel can't come back to a side that it has left. So it misses the image
    // if it reaches a side where it ends before it leaves those where it starts. Unlike a search
    // for a ray that projects, this can't step over an image that's very thin.
    (from, to) = (cuts[i - 1], cuts[i])
    last = bisection.last_where(from, to, along => @is_off_same_side(inverter, from, along))
    if not @is_off_same_side(inverter, last, to) { return false }
  }

  true
}

// Whether a ray is inside the fold, and near enough for the model's terms not to overflow.
fn is_modeled(inverter: Inverter, ray: Point) -> Bool {
  pixel = inverter.calibration.distort_ray(ray)
  ray.length() <= inverter.fold_radius() and not pixel.x.is_nan() and not pixel.y.is_nan()
}

// Whether the rays at two places along it both land past the same edge of the image.
fn Segment.is_off_same_side(self, inverter: Inverter, one: F64, other: F64) -> Bool {
  a = inverter.calibration.distort_ray(@ray_at(one))
  b = inverter.calibration.distort_ray(@ray_at(other))
  max(a.x, b.x) < 0.0
    or max(a.y, b.y) < 0.0
    or min(a.x, b.x) > F64(inverter.width)
    or min(a.y, b.y) > F64(inverter.height)
}

fn segments_of_border(top_left: Point, bottom_right: Point) -> List<Segment> {
  var segments = List<Segment>()
  for x in [top_left.x, bottom_right.x] {
    for y in [top_left.y, bottom_right.y] {
      (across, down) = (Point { x: x.sign(), y: 0.0 }, Point { x: 0.0, y: y.sign() })
      segments.push(Segment { start: Point { x, y: 0.0 }, direction: down, length: y.abs() })
      segments.push(Segment { start: Point { x: 0.0, y }, direction: across, length: x.abs() })
    }
  }

  segments
}

fn Segment.ray_at(self, along: F64) -> Point { @start + @direction * along }

// Returns how far along it the stretches begin and end, in rising order.
fn Segment.cuts(self, lens: Calibration) -> List<F64> {
  // As in fold.stet, the model sends u to u (R + 2 q·u) + r² q.
  q = Point { x: lens.p2, y: lens.p1 }
  r2 = [@start.dot(@start), 0.0, 1.0]
  var radial: List<F64> = [lens.k3]
  for k in [lens.k2, lens.k1, 1.0] { radial = polynomial.sum(polynomial.product(radial, r2), [k]) }
  factor = polynomial.sum(radial, [2.0 * q.dot(@start), 2.0 * q.dot(@direction)])

  var cuts: List<F64> = [0.0, @length]
  for (start, direction, pull) in [(@start.x, @direction.x, q.x), (@start.y, @direction.y, q.y)] {
    coordinate =
      polynomial.sum(polynomial.product([start, direction], factor), polynomial.product([pull], r2))
    turns = polynomial.sign_changes(polynomial.derivative(coordinate, 1))
    cuts.extend(turns.filter(along => along < @length))
  }

  cuts.sorted_by(along => along)
}
