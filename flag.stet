// The search behind an inverter's `folds_before_corners` flag.

import ./definitions { is_in_rectangle }
import ./point { Point }
import ./undistort { Inverter }

// Returns a pixel of the image that's beyond the fold, if there's any. The fold's outline has no
// holes, so it's enough to look along the edges. It doesn't read the inverter's flag.
pub fn find_pixel_beyond_fold(inverter: Inverter) -> Point? {
  proved require inverter.width > 0 and inverter.height > 0

  claim if result is some(pixel) { is_in_rectangle(inverter.width, inverter.height, pixel) }
  claim if result is some(pixel) { inverter.is_beyond_fold(pixel) }
  claim if result is none {
    every x in [0.0, F64(inverter.width)] {
      every y in [0.0, F64(inverter.height)] { not inverter.is_beyond_fold(Point { x, y }) }
    }
  }

  circle = try inverter.fold
  (right, bottom) = (F64(inverter.width), F64(inverter.height))
  (top_left, top_right) = (Point { x: 0.0, y: 0.0 }, Point { x: right, y: 0.0 })
  (bottom_left, bottom_right) = (Point { x: 0.0, y: bottom }, Point { x: right, y: bottom })
  for corner in [top_left, top_right, bottom_left, bottom_right] {
    if inverter.is_beyond_fold(corner) { return corner }
  }

  lens = inverter.calibration
  edges = [
    (top_left, top_right),
    (bottom_left, bottom_right),
    (top_left, bottom_left),
    (top_right, bottom_right),
  ]

  for (from, to) in edges {
    for part in circle.tight_spots(lens.normalize(from), lens.normalize(to)) {
      pixel = Point { x: part_way(from.x, to.x, part), y: part_way(from.y, to.y, part) }
      if inverter.is_beyond_fold(pixel) { return pixel }
    }
  }

  none
}

// Along an edge, a coordinate either stays as it is or runs up from 0.
fn part_way(from: F64, to: F64, part: F64) -> F64 {
  claim if 0.0 <= from <= to and to.is_finite() and 0.0 <= part <= 1.0 { 0.0 <= result <= to }

  if from == to { to } else { part * to }
}
