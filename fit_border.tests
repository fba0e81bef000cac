import random
import ./test/helpers/geometry { at }
import ./test/helpers/random_cameras { Tangential, random_lens }

test "between two cuts, the pixel moves one way in x and one way in y" (
  seed: Int,
  strength: Tangential,
) {
  var rng = random.new(seed)
  lens = random_lens(edit rng, strength)
  corners = (at(rng.float(), rng.float()) * -2.0, at(rng.float(), rng.float()) * 2.0)
  for segment in segments_of_border(corners.0, corners.1) {
    cuts = segment.cuts(lens)
    expect cuts.first() == 0.0 and cuts.last() == segment.length
    for i in 1..cuts.size {
      (from, to) = (cuts[i - 1], cuts[i])
      pixels =
        List.filled_by(21, j => lens.distort(segment.ray_at(from + (to - from) * F64(j) / 20.0)))
      way = pixels[20] - pixels[0]
      for j in 1..pixels.size {
        step = pixels[j] - pixels[j - 1]
        expect step.x * way.x.sign() > -1e-12 and step.y * way.y.sign() > -1e-12
      }
    }
  }
}

test "a border doesn't all project if it leaves the image anywhere, however briefly" {
  // The right edge's x is 1 - (1 + y²) / 8 + y / 16, which peaks at y = 1/4, at 113/128.
  lens = Calibration { fx: 128.0, fy: 100.0, cx: 87.0, cy: 100.0, k1: -0.125, p1: 1.0 / 32.0 }
  (top_left, bottom_right) = (at(-0.5, -0.4), at(1.0, 0.4))
  expect all_projects(Inverter(lens, 200, 200), top_left, bottom_right)

  shifted = Calibration { ..lens, cx: 87.0 + 1e-9 }
  expect not all_projects(Inverter(shifted, 200, 200), top_left, bottom_right)
}

test "a border meets the rays that project, however thin the image is" {
  // The image is a curved sliver 1e-198 wide, which runs from y = -0.48 to y = 0.48.
  lens = Calibration { fx: 1e200, fy: 500.0, cx: 50.0, cy: 240.0, p2: 0.001 }
  inverter = Inverter(lens, 100, 480)
  expect not none_projects(inverter, at(-0.5, -0.47), at(0.5, 0.5))
  expect none_projects(inverter, at(-0.5, -0.49), at(0.5, 0.5))
}
