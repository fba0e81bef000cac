// An answer may land up to the tolerance from its pixel, but projecting allows no tolerance at the
// image's edges. So near an edge, an answer may have to be moved before it projects back.

import ./definitions { distance }
import ./point { Point }
import ./projection { Projection }
import ./undistort { Inverter }

// The least margin is a float's spacing at the image's size, which is 2^-52 of that size. So this
// many margins, each twice the last, reach across the image.
const margin_count = 53

// If the tolerance is near that spacing or finer, the margins start at this part of the tolerance
// instead. That leaves five of them to try.
const least_margin_part = 1.0 / 16.0

// Spots along an edge keep this part of the tolerance inside it, or of a pixel if that's less. It
// leaves room for rounding, and gives up almost none of the tolerance.
const edge_margin_part = 1.0 / 1024.0

// The spots along an edge cut it into this many steps. More would find a thinner sliver that
// projects, but each spot costs a solution in twice a float's precision.
const steps_along_edge = 16

// Returns the answer for a pixel if it projects, or else another that projects to within the
// tolerance. If none is found, the answer stays. `solve` returns the position that lands on a spot.
pub fn bring_inside(
  inverter: Inverter,
  pixel: Point,
  answer: Point,
  project: pure fn(Point) -> Projection,
  solve: pure fn(Point) -> Point,
) -> Point {
  claim identical(result, answer)
    or (project(answer) is :refused(_) and is_back(inverter, pixel, project(result)))

  if not is_near_edge(inverter, pixel) or project(answer) is :distorted(_) { return answer }

  first_back(inverter, pixel, spots_inward(inverter, pixel), project, solve)
    else first_back(inverter, pixel, spots_along_edges(inverter, pixel), project, solve)
    else answer
}

// Returns the first of the spots' positions that projects to within the tolerance of the pixel.
fn first_back(
  inverter: Inverter,
  pixel: Point,
  spots: [Point],
  project: pure fn(Point) -> Projection,
  solve: pure fn(Point) -> Point,
) -> Point? {
  claim if result is some(position) { is_back(inverter, pixel, project(position)) }

  for spot in spots {
    if inverter.is_beyond_fold(spot) { continue }

    position = solve(spot)
    if project(position) is :distorted(again) and (again - pixel).length() <= inverter.tolerance {
      return position
    }
  }

  none
}

fn is_near_edge(inverter: Inverter, pixel: Point) -> Bool {
  rest = size_of(inverter) - pixel
  min(min(pixel.x, pixel.y), min(rest.x, rest.y)) <= inverter.tolerance
}

// These are farther and farther from the edges, so that an answer moves no more than rounding
// needs.
fn spots_inward(inverter: Inverter, pixel: Point) -> List<Point> {
  size = size_of(inverter)
  least = min(F64.epsilon() * max(size.x, size.y), inverter.tolerance * least_margin_part)
  margins = List.filled_by(margin_count, doublings => least.ldexp(doublings))
  margins.filter(margin => margin <= inverter.tolerance).map(margin => inset(pixel, size, margin))
}

// Moving inward may cross the fold, or stay behind a turned view. If any spot in the image will do,
// so will one on the way from there to where the answer lands, and that way crosses an edge. So
// these are spread over the part of each edge that's within the tolerance.
fn spots_along_edges(inverter: Inverter, pixel: Point) -> List<Point> {
  size = size_of(inverter)
  margin = min(inverter.tolerance, 1.0) * edge_margin_part

  // Setting a spot in from two edges moves it by less than two margins.
  reach = min(inverter.tolerance - 2.0 * margin, size.length())
  (across, down) = (Point { x: 1.0, y: 0.0 }, Point { x: 0.0, y: 1.0 })
  var spots = List<Point>()
  for (along, normal) in [(across, down), (down, across)] {
    for nearest in [pixel * along, pixel * along + size * normal] {
      gap = (nearest - pixel).length()
      if gap > reach { continue }

      half = along * (reach * reach - gap * gap).sqrt()
      (from, to) = (inset(nearest - half, size, margin), inset(nearest + half, size, margin))
      for step in 0..=steps_along_edge {
        spots.push(from + (to - from) * (F64(step) / F64(steps_along_edge)))
      }
    }
  }

  spots
}

// Returns the nearest spot that's a margin inside each edge, or midway if there's no room for that.
fn inset(spot: Point, size: Point, margin: F64) -> Point {
  (across, down) = (min(margin, size.x / 2.0), min(margin, size.y / 2.0))
  Point { x: spot.x.clamp(across, size.x - across), y: spot.y.clamp(down, size.y - down) }
}

fn size_of(inverter: Inverter) -> Point {
  Point { x: F64(inverter.width), y: F64(inverter.height) }
}

spec fn is_back(inverter: Inverter, pixel: Point, projection: Projection) -> Bool {
  projection is :distorted(again) and distance(again, pixel) <= inverter.tolerance
}
