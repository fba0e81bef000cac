import ./lenses { camera_a }
import ./view { View }

// It looks about 16 degrees to the right.
const pan: Matrix = [[0.96, 0.0, -0.28], [0.0, 1.0, 0.0], [0.28, 0.0, 0.96]]

const rounded_pan: Matrix = [[0.9848, 0.0, -0.1736], [0.0, 1.0, 0.0], [0.1736, 0.0, 0.9848]]

const roll: Matrix = [[0.0, 1.0, 0.0], [-1.0, 0.0, 0.0], [0.0, 0.0, 1.0]]

fn inverter_a() -> Inverter { Inverter(camera_a, 640, 480) }

fn view_v() -> View { View(inverter_a(), 250.0, 250.0, 160.0, 120.0, 320, 240) }

test "a turned view keeps the view's numbers, and its matrix as it was given" {
  view = view_v()
  turned = view.turned(rounded_pan)
  expect turned.inverter == view.inverter and turned.camera == view.camera
  expect (turned.width, turned.height) == (320, 240)
  expect turned.rotation == rounded_pan
}

test "turning again replaces the matrix" {
  turned = view_v().turned(pan).turned(roll)
  expect turned.rotation == roll
  expect turned == view_v().turned(roll)
}

test "neither a view nor a turned one can be turned by a mirror" {
  mirror = [pan[1], pan[0], pan[2]]
  expect view_v().turned(mirror) fails :mirrored
  expect view_v().turned(pan).turned(mirror) fails :mirrored
}
