// An answer may land up to the tolerance from its pixel, but projecting allows no tolerance at the
// image's edges. So near an edge, an answer may have to be moved before it projects back.

import ./definitions { distance }
import ./point { Point }
import ./projection { Projection }
import ./undistort { Inverter }

// Returns the answer for a pixel if it projects, or else another that projects to within the
// tolerance. If none is found, the answer stays. `solve` returns the position that lands on a spot.
pub fn bring_inside(
  inverter: Inverter,
  pixel: Point,
  answer: Point,
  project: pure fn(Point) -> Projection,
  solve: pure fn(Point) -> Point,
) -> Point {
  claim identical(result, answer)
    or (project(answer) is :refused(_) and is_back(inverter, pixel, project(result)))

  if not is_near_edge(inverter, pixel) or project(answer) is :distorted(_) { return answer }

  first_back(inverter, pixel, spots_inward(inverter, pixel), project, solve)
    else first_back(inverter, pixel, spots_along_edges(inverter, pixel), project, solve)
    else answer
}

// Returns the first of the spots' positions that projects to within the tolerance of the pixel.
fn first_back(
  inverter: Inverter,
  pixel: Point,
  spots: [Point],
  project: pure fn(Point) -> Projection,
  solve: pure fn(Point) -> Point,
) -> Point? {
  claim if result is some(position) { is_back(inverter, pixel, project(position)) }

  for spot in spots {
    if inverter.is_beyond_fold(spot) { continue }

    position = solve(spot)
    if project(position) is :distorted(again) and (again - pixel).length() <= inverter.tolerance {
      return position
    }
  }

  none
}

fn is_near_edge(inverter: Inverter, pixel: Point) -> Bool {
  rest = size_of(inverter) - pixel
  min(min(pixel.x, pixel.y), min(rest.x, rest.y)) <= inverter.tolerance
}

// These are farther and farther from the edges, so that an answer moves no more than rounding
// needs.
fn spots_inward(inverter: Inverter, pixel: Point) -> List<Point> {
  size = size_of(inverter)
  least = min(F64.epsilon() * max(size.x, size.y), inverter.tolerance / 16.0)
  margins = List.filled_by(53, doublings => least.ldexp(doublings))
  margins.filter(margin => margin <= inverter.tolerance).map(margin => inset(pixel, size, margin))
}

// Moving inward may cross the fold, or stay behind a turned view. If any spot in the image will do,
// so will one on the way from there to where the answer lands, and that way crosses an edge. So
// these are spread over the part of each edge that's within the tolerance.
fn spots_along_edges(inverter: Inverter, pixel: Point) -> List<Point> {
  size = size_of(inverter)
  margin = min(inverter.tolerance, 1.0) / 1024.0
  reach = min(inverter.tolerance - 2.0 * margin, size.length())
  (across, down) = (Point { x: 1.0, y: 0.0 }, Point { x: 0.0, y: 1.0 })
  var spots = List<Point>()
  for (along, normal) in [(across, down), (down, across)] {
    for nearest in [pixel * along, pixel * along + size * normal] {
      gap = (nearest - pixel).length()
      if gap > reach { continue }

      half = along * (reach * reach - gap * gap).sqrt()
      (from, to) = (inset(nearest - half, size, margin), inset(nearest + half, size, margin))
      for step in 0..=16 { spots.push(from + (to - from) * (F64(step) / 16.0)) }
    }
  }

  spots
}

// Returns the nearest spot that's a margin inside each edge, or midway if there's no room for that.
fn inset(spot: Point, size: Point, margin: F64) -> Point {
  (across, down) = (min(margin, size.x / 2.0), min(margin, size.y / 2.0))
  Point { x: spot.x.clamp(across, size.x - across), y: spot.y.clamp(down, size.y - down) }
}

fn size_of(inverter: Inverter) -> Point {
  Point { x: F64(inverter.width), y: F64(inverter.height) }
}

spec fn is_back(inverter: Inverter, pixel: Point, projection: Projection) -> Bool {
  projection is :distorted(again) and distance(again, pixel) <= inverter.tolerance
}
