// Points, circles and outlines.

import math { tau }
import /point { Point }

pub fn at(x: F64, y: F64) -> Point { Point { x, y } }

pub fn toward(angle: F64) -> Point { Point { x: angle.cos(), y: angle.sin() } }

// Returns points that are evenly spaced on a circle about the origin.
pub fn circle(radius: F64, count: Size) -> List<Point> {
  List.filled_by(count, i => toward(tau * F64(i) / F64(count)) * radius)
}

// The plain version: it counts how often a ray from the point crosses the outline.
pub fn is_inside(outline: [Point], point: Point) -> Bool {
  var crossings = 0
  for i, a in outline {
    b = outline[(i + 1) % outline.size]
    if (a.y > point.y) == (b.y > point.y) { continue }
    if a.x + (point.y - a.y) / (b.y - a.y) * (b.x - a.x) > point.x { crossings += 1 }
  }

  crossings % 2 == 1
}
