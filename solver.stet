// The way from a pixel to its answer, for an inverter and for both kinds of view.
//
// Three methods propose a position, and each is slower than the one before. The first position that
// passes `checked` is taken, so a method may fail, but it can't give a wrong answer.
//
// 1. Newton's method from the center answers almost every pixel of a real lens.
// 2. Newton's method is restarted next to the solution. That's needed if very strong tangential
//    terms dent the fold's outline, so that the way from the center runs into it. It's also needed
//    if the focal lengths or the coefficients are of an extreme size, or if the first ray is behind
//    a turned view when the true one isn't. If this ray is behind the view too, the search ends.
// 3. The solution is worked out in twice a float's precision, and rounded once. That's the last
//    resort, for a tolerance that leaves no room for more rounding.
//
// Last, an answer that lands just outside the image is moved inside, so that it projects back.

import ./definitions { distance, distorted_ray, is_finite }
import ./image_edge
import ./fold
import ./frame { Frame }
import ./newton
import ./point { Point }
import ./undistort { Inverter }
import ./wide_ray

pub type Search = found(Point) | behind_view | not_found

// Looks for the position at which a frame sees a pixel that's in the image and inside the fold.
pub fn find_answer(inverter: Inverter, frame: any Frame, pixel: Point) -> Search {
  search = try_each_method(inverter, frame, pixel)
  :found(position) = search else return search
  answer = image_edge.bring_inside(
    inverter,
    pixel,
    position,
    moved => frame.projection_of(moved),
    spot => rounded_solution(inverter, frame, spot),
  )

  :found(answer)
}

fn try_each_method(inverter: Inverter, frame: any Frame, pixel: Point) -> Search {
  first = newton_from_center(inverter, pixel)
  if answer_along(inverter, frame, first, pixel) is some(position) { return :found(position) }

  second = newton_restarted(inverter, pixel)
  if answer_along(inverter, frame, second, pixel) is some(position) { return :found(position) }

  // Only a ray that lands on the pixel can show that it's behind, and the second is the closer.
  closest = [second, first].first_where(ray => lands_on(inverter, ray, pixel))
  if closest is some(ray) and frame.is_behind(ray) { return :behind_view }

  rounded = rounded_solution(inverter, frame, pixel)
  :found(checked(inverter, frame, rounded, pixel) else return :not_found)
}

fn newton_from_center(inverter: Inverter, pixel: Point) -> Point {
  newton_from(inverter, Point { x: 0.0, y: 0.0 }, pixel)
}

// It starts from a ray that's found by bisection, which is slow but can't get stuck.
fn newton_restarted(inverter: Inverter, pixel: Point) -> Point {
  lens = inverter.calibration
  newton_from(inverter, fold.locate(lens, inverter.fold_radius(), lens.normalize(pixel)), pixel)
}

// Returns the best ray that Newton's method reaches from this one. It may still miss the pixel.
fn newton_from(inverter: Inverter, start: Point, pixel: Point) -> Point {
  lens = inverter.calibration

  // Aiming at half of the tolerance leaves room for rounding on the way back to pixels.
  aim = inverter.tolerance / 2.0 / max(lens.fx, lens.fy)
  newton.solve(lens, lens.normalize(pixel), start, inverter.fold_radius(), aim)
}

fn rounded_solution(inverter: Inverter, frame: any Frame, pixel: Point) -> Point {
  frame.nearest_position(wide_ray.of_pixel(inverter, pixel))
}

// Returns the position that looks along a ray, if it answers the pixel.
fn answer_along(inverter: Inverter, frame: any Frame, ray: Point, pixel: Point) -> Point? {
  position = try checked(inverter, frame, frame.position_along(ray), pixel)

  // A turned view also needs the ray itself to land, and not just its position once it's rounded.
  if frame.is_turned() and not lands_on(inverter, ray, pixel) { none } else { position }
}

// Returns a position if it answers the pixel. It follows the position back just as a caller would.
fn checked(inverter: Inverter, frame: any Frame, position: Point, pixel: Point) -> Point? {
  claim if result is some(answer) { is_finite(answer) }

  if lands_on(inverter, try frame.ray_of(position), pixel) { position } else { none }
}

// Whether a ray is inside the fold, and the model sends it to within the tolerance of a pixel.
// Without `inline`, undistorting takes 2% longer.
inline fn lands_on(inverter: Inverter, ray: Point, pixel: Point) -> Bool {
  claim if result { is_finite(ray) }
  claim result
    == (distance(distorted_ray(inverter.calibration, ray), pixel) <= inverter.tolerance
      and ray.x.hypot(ray.y) <= inverter.fold_radius())

  miss = inverter.calibration.distort_ray(ray) - pixel
  is_close = miss.length() <= inverter.tolerance

  // This step makes the proof quick.
  prove if is_close { is_finite(miss) }
  is_close and ray.length() <= inverter.fold_radius()
}
