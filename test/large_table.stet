// Makes the table for a 20-megapixel picture, and compares each entry with a single call.

import undistort { Calibration, Inverter, Point, View }

const width = 5472
const height = 3648

const camera = Calibration { fx: 4000.0, fy: 4000.0, cx: 2736.0, cy: 1824.0, k1: -0.3, p1: 0.001 }

fn main() -> u8 {
  view = View(Inverter(camera, width, height), 2900.0, 2900.0, 2736.0, 1824.0, width, height)
  start = Clock.monotonic()
  entries = view.resampling_table()
  Console.print("{entries.size} entries in {Clock.monotonic() - start}")

  if entries.size != width * height {
    Log.line("the table has the wrong size")
    return 1
  }

  for row in 0..height {
    for column in 0..width {
      center = Point { x: F64(column) + 0.5, y: F64(row) + 0.5 }
      if entries[row * width + column] != view.project(center) {
        Log.line("the entry for column {column} and row {row} is wrong")
        return 1
      }
    }
  }

  0
}
