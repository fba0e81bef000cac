import math { tau }
import random { Rng }
import ./calibration { Calibration }
import ./test/helpers/cameras {
  dented_lens, inverter_reaching, off_axis_lens, pinhole, rescaled, strong_barrel, webcam,
}
import ./test/helpers/geometry { at, toward }
import ./test/helpers/random_cameras { Tangential, random_lens }
import ./test/helpers/random_numbers { at_any_scale, within }

// Returns an inverter of a random size, whose image lies between two opposite corners that are in
// normalized coordinates.
fn inverter_between(edit rng: Rng, lens: Calibration, a: Point, b: Point) -> Inverter {
  (width, height) = (1 + rng.below(4000), 1 + rng.below(4000))
  (fx, fy) = (F64(width) / (a.x - b.x).abs(), F64(height) / (a.y - b.y).abs())
  camera = Calibration { ..lens, fx, fy, cx: -min(a.x, b.x) * fx, cy: -min(a.y, b.y) * fy }
  Inverter(camera, width, height)
}

test "a lens is flagged just when its fold comes before the corners" {
  // The corners are 0.8 focal lengths out, which is where the fold lands if k1 is -25/108.
  expect Inverter(Calibration { ..pinhole, k1: -0.23149 }, 640, 480).folds_before_corners
  expect not Inverter(Calibration { ..pinhole, k1: -0.23148 }, 640, 480).folds_before_corners
  expect not Inverter(webcam, 752, 480).folds_before_corners
}

test "any one corner beyond the fold raises the flag" {
  // Only the farthest corner is over 222.2 pixels from the principal point.
  lens = Calibration { ..strong_barrel, cx: each(30.0, 170.0), cy: each(30.0, 170.0) }
  expect Inverter(lens, 200, 200).folds_before_corners
  expect not Inverter(Calibration { ..lens, cx: 100.0 }, 200, 200).folds_before_corners
}

test "tangential terms can bring the fold inside the corners" {
  lens = Calibration { ..pinhole, k1: -0.22 }
  expect not Inverter(lens, 640, 480).folds_before_corners
  expect Inverter(Calibration { ..lens, p1: each(0.01, -0.01) }, 640, 480).folds_before_corners
}

test "a fold that cuts an edge and no corner raises the flag" {
  // The fold's outline has a dent that reaches 3 pixels past the middle of the left edge.
  lens = Calibration { ..dented_lens, fx: 500.0, fy: 500.0, cx: 87.5, cy: 240.0 }
  inverter = Inverter(lens, 640, 480)
  expect inverter.undistort(at(each(0.0, 640.0), each(0.0, 480.0))) is :ideal(_)
  expect inverter.undistort(at(2.0, 240.0)) == :refused(:beyond_fold)
  expect inverter.folds_before_corners
}

test "an image is flagged just when the outline crosses it, at any place on any edge" (seed: Int) {
  var rng = random.new(seed)
  edge_angle = tau / 4.0 * F64(each(0..4))
  (inward, along) = (toward(edge_angle), toward(edge_angle + tau / 4.0))

  // Turning the tangential terms makes the dent point at the edge, a little aslant.
  angle = edge_angle + within(edit rng, 0.04)
  shape = each(dented_lens, off_axis_lens)
  q = toward(angle) * shape.p2
  scaled = rescaled(Calibration { ..shape, p1: q.y, p2: q.x }, rng.below(200) - 150)
  lens = Calibration { ..scaled, fx: 1.0, fy: 1.0 }
  radius = Inverter(lens, 1, 1).fold_radius()
  dent = List.filled_by(1000, i => lens.distort(toward(angle - 0.5 + F64(i) / 1000.0) * -radius))
  tip = dent.max_by(point => point.dot(inward)) else panic("the dent is empty")

  near = tip + along * (radius * at_any_scale(edit rng, 0.01, 0.2))
  far = tip - along * (radius * at_any_scale(edit rng, 0.01, 0.2)) + inward * radius
  hair = inward * (radius * 1e-6)
  expect inverter_between(edit rng, lens, near - hair, far).folds_before_corners
  expect not inverter_between(edit rng, lens, near + hair, far).folds_before_corners
}

test "an image is flagged just when some of it is refused" (seed: Int, strength: Tangential) {
  var rng = random.new(seed)
  lens = random_lens(edit rng, strength)
  inverter = inverter_reaching(lens, rng.float() + 0.01)
  var is_any_refused = false
  for column in 0..=10 {
    for row in 0..=10 {
      if inverter.undistort(at(F64(column) * 220.0, F64(row) * 160.0)) is :refused(reason) {
        expect reason == :beyond_fold
        is_any_refused = true
      }
    }
  }

  expect inverter.folds_before_corners == is_any_refused
}
