// Turns a 1920 by 1080 view so far that part of the image is behind it. Compares its table with
// single calls, and follows every pixel of the frame to the view and back.

import undistort { Calibration, Inverter, Matrix, Point, TurnedView, View }

const width = 1920
const height = 1080

const camera = Calibration { fx: 900.0, fy: 900.0, cx: 960.0, cy: 540.0, k1: -0.05 }

// It looks 60 degrees to the right, and is rounded as in a calibration file.
const wide_pan: Matrix = [[0.5, 0.0, -0.866], [0.0, 1.0, 0.0], [0.866, 0.0, 0.5]]

fn main() -> u8 {
  view = View(Inverter(camera, width, height), 700.0, 700.0, 960.0, 540.0, width, height)
    .turned(wide_pan)
  centers = List.filled_by(width * height, i => {
    Point { x: F64(i % width) + 0.5, y: F64(i / width) + 0.5 }
  })

  if view.resampling_table() != centers.map(center => view.project(center)) {
    Log.line("the table isn't what projecting gives")
    return 1
  }

  start = Clock.monotonic()
  outcomes = view.undistort_all(centers)
  Console.print("{outcomes.size} pixels in {Clock.monotonic() - start}")

  for i, pixel in centers {
    is_right = match outcomes[i] {
      :ideal(position) =>
        view.project(position) is :distorted(again) and (again - pixel).length() <= 1e-6
      :refused(reason) => reason == :behind_view and is_behind(view, pixel)
    }

    if not is_right {
      Log.line("pixel number {i} has the wrong outcome")
      return 1
    }
  }

  0
}

fn is_behind(view: TurnedView, pixel: Point) -> Bool {
  view.inverter.undistort(pixel) is :ideal(ideal) and camera.normalize(ideal).x <= -0.5 / 0.866
}
