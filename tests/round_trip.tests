// What undistorting gives has to project back, through the same inverter, view or turned view.

import undistort { Inverter, Matrix, Point, Projection, TurnedView, View }
import ../lenses { at, lands_at, pincushion }

const pan: Matrix = [[0.96, 0.0, -0.28], [0.0, 1.0, 0.0], [0.28, 0.0, 0.96]]

fn view_v(inverter: Inverter) -> View { View(inverter, 250.0, 250.0, 160.0, 120.0, 320, 240) }

fn border_pixels(width: Size, height: Size) -> List<Point> {
  var pixels = List<Point>()
  for x in 0..=width { pixels.extend([at(F64(x), 0.0), at(F64(x), F64(height))]) }
  for y in 1..height { pixels.extend([at(0.0, F64(y)), at(F64(width), F64(y))]) }
  pixels
}

fn is_back(projection: Projection, pixel: Point, tolerance: F64) -> Bool {
  projection is :distorted(again) and (again - pixel).length() <= tolerance
}

fn comes_back(inverter: Inverter, pixel: Point) -> Bool {
  inverter.undistort(pixel) is :ideal(ideal)
    and is_back(inverter.project(ideal), pixel, inverter.tolerance)
}

fn comes_back_in_view(view: View, pixel: Point) -> Bool {
  view.undistort(pixel) is :ideal(position)
    and is_back(view.project(position), pixel, view.inverter.tolerance)
}

fn comes_back_turned(view: TurnedView, pixel: Point) -> Bool {
  view.undistort(pixel) is :ideal(position)
    and is_back(view.project(position), pixel, view.inverter.tolerance)
}

test "a corner undistorts to its solution, and projects back" {
  (inverter, corner) = (Inverter(pincushion, 640, 480), at(0.0, 0.0))
  view = view_v(inverter)
  expect inverter.undistort(corner) is :ideal(ideal)
    and (ideal - at(17.329645, 12.997234)).length() <= 1e-5
  expect view.undistort(corner) is :ideal(position)
    and (position - at(8.664823, 6.498617)).length() <= 1e-5
  expect comes_back(inverter, corner) and comes_back_in_view(view, corner)
}

test "each whole-number pixel on the border projects back" {
  inverter = Inverter(pincushion, 640, 480, each(1e-9, 1e-6, 0.5))
  view = view_v(inverter)
  panned = view.turned(pan)
  pixels = border_pixels(640, 480)
  expect pixels.size == 2240
  expect pixels.count(pixel => comes_back(inverter, pixel)) == 2240
  expect pixels.count(pixel => comes_back_in_view(view, pixel)) == 2240
  expect pixels.count(pixel => comes_back_turned(panned, pixel)) == 2240
}

test "a loose tolerance doesn't widen the image, in either direction" {
  inverter = Inverter(pincushion, 640, 480, 0.5)
  expect inverter.project(at(11.6, 240.0)) == :refused(:outside_image)
  expect lands_at(inverter.project(at(11.8, 240.0)), 0.089973, 240.0)
  expect inverter.undistort(at(-0.1, 240.0)) == :refused(:outside_image)
}
