// Undistorts every pixel of a 1920 by 1080 frame in one batch, for a lens that folds inside it.

import undistort { Calibration, Inverter, Point }

const width = 1920
const height = 1080

// It folds at r = 1, which it sends to 2/3. That's 1,000 pixels from the principal point.
const camera = Calibration { fx: 1500.0, fy: 1500.0, cx: 959.5, cy: 539.5, k1: -1.0 / 3.0 }

fn main() -> u8 {
  inverter = Inverter(camera, width, height)
  pixels = List.filled_by(width * height, i => Point { x: F64(i % width), y: F64(i / width) })
  start = Clock.monotonic()
  outcomes = inverter.undistort_all(pixels)
  Console.print("{outcomes.size} pixels in {Clock.monotonic() - start}")

  for i, pixel in pixels {
    is_beyond_fold = (pixel - Point { x: camera.cx, y: camera.cy }).length() > 1000.0
    is_right = match outcomes[i] {
      :ideal(ideal) => not is_beyond_fold and (camera.distort(ideal) - pixel).length() <= 1e-6
      :refused(reason) => is_beyond_fold and reason == :beyond_fold
    }

    if not is_right {
      Log.line("pixel number {i} has the wrong outcome")
      return 1
    }
  }

  0
}
