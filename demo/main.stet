// Undistorts a few pixels from a wide-angle camera whose calibration folds before the corners.

import undistort { Calibration, Inverter, Point }

fn main() {
  camera = Calibration { fx: 500.0, fy: 500.0, cx: 320.0, cy: 240.0, k1: -0.3, p1: 0.001 }
  inverter = Inverter(camera, 640, 480)
  if inverter.folds_before_corners {
    radius = inverter.fold_radius().to_fixed(3)
    Console.print("warning: the model folds at radius {radius}, before the image's corners")
  }

  pixels = [Point { x: 100.0, y: 150.0 }, Point { x: 5.0, y: 5.0 }, Point { x: 700.0, y: 240.0 }]
  for i, outcome in inverter.undistort_all(pixels) {
    match outcome {
      :ideal(ideal) => Console.print("{show(pixels[i])} is ideally at {show(ideal)}")
      :refused(reason) => Console.print("{show(pixels[i])} is refused: {reason}")
    }
  }
}

fn show(point: Point) -> Text { "({point.x.to_fixed(2)}, {point.y.to_fixed(2)})" }
