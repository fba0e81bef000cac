import random
import ./test/helpers/answers { lands_at }
import ./test/helpers/cameras { barrel, barrel_inverter, pinhole, unit_camera }
import ./test/helpers/geometry { at, circle }
import ./test/helpers/random_cameras { Tangential, random_camera }

fn in_space(x: F64, y: F64, z: F64) -> Point3 { Point3 { x, y, z } }

test "an ideal pixel projects, unless it's beyond the fold or lands outside the image" {
  inverter = barrel_inverter()
  ideals = [at(520.0, 340.0), at(1220.0, 240.0), at(320.0, 540.0)]
  projections = inverter.project_all(ideals)
  expect projections == ideals.map(ideal => inverter.project(ideal))
  expect lands_at(projections[0], 508.0, 334.0)
  expect projections[1..] == [:refused(:beyond_fold), :refused(:outside_image)]
  expect inverter.project_all([]) == []

  // The bare model draws the second one in the middle of the picture.
  expect (barrel.distort(ideals[1]) - at(345.2, 240.0)).length() < 1e-5
  expect (barrel.distort(ideals[2]) - at(320.0, 507.6)).length() < 1e-5
}

test "each point in space gets its pixel, or the first refusal that applies" {
  inverter = barrel_inverter()
  projections = inverter.project_points([
    in_space(1.0, 0.5, 2.5),
    in_space(-1.0, -0.5, -2.5),
    in_space(1.0, 0.5, 0.0),
    in_space(3.0, 0.0, 1.0),
    in_space(3.0, 0.0, -1.0),
    in_space(F64.nan(), 0.0, -1.0),
    in_space(0.0, 0.0, F64.infinity()),
  ])

  expect lands_at(projections[0], 508.0, 334.0)
  expect projections[1..] == [
    :refused(:behind_camera),
    :refused(:behind_camera),
    :refused(:beyond_fold),
    :refused(:behind_camera),
    :refused(:outside_image),
    :refused(:outside_image),
  ]

  expect inverter.project_points([]) == []
}

test "a coordinate that isn't finite is outside the image, and not beyond the fold" {
  inverter = barrel_inverter()
  odd = each(F64.nan(), F64.infinity(), -F64.infinity())
  for ideal in [at(odd, 9.0), at(9.0, odd)] {
    expect inverter.project(ideal) == :refused(:outside_image)
  }

  for point in [in_space(odd, 0.0, 1.0), in_space(0.0, odd, 1.0), in_space(0.0, 0.0, odd)] {
    expect inverter.project_point(point) == :refused(:outside_image)
  }
}

test "a ray that overflows is beyond the fold, or outside the image if there's no fold" {
  point = each(in_space(1e300, 0.0, 1e-300), in_space(1e200, 1e200, 1.0))
  expect barrel_inverter().project_point(point) == :refused(:beyond_fold)
  expect Inverter(pinhole, 640, 480).project_point(point) == :refused(:outside_image)
}

test "only a point's direction counts, however near or far it is" {
  size = each(1e-310, 1e307)
  point = in_space(size, 0.5 * size, 2.5 * size)
  expect lands_at(barrel_inverter().project_point(point), 508.0, 334.0)
}

test "a ray on the fold projects, and the next float doesn't" {
  inverter = Inverter(barrel, 700, 480)
  radius = inverter.fold_radius()
  expect radius.is_near(1.05409, 1e-5)
  expect inverter.project_point(in_space(radius, 0.0, 1.0)) is :distorted(_)
  expect inverter.project_point(in_space(radius.nextafter(2.0), 0.0, 1.0)) == :refused(:beyond_fold)
}

test "a pixel may land on the image's edge, and not past it" {
  inverter = Inverter(unit_camera, 640, 480)
  corner = at(each(0.0, 640.0), each(0.0, 480.0))
  expect inverter.project(corner) == :distorted(corner)
  for ideal in [at(-1e-9, 9.0), at(9.0, -1e-9), at(640.000001, 9.0), at(9.0, 480.000001)] {
    expect inverter.project(ideal) == :refused(:outside_image)
  }
}

test "a projected pixel undistorts to where it came from" (seed: Int, strength: Tangential) {
  var rng = random.new(seed)
  camera = random_camera(edit rng, strength, at(640.0, 480.0))
  inverter = Inverter(camera, 640, 480, 1e-9)
  for ray in circle(rng.float() * 0.3, 11) + circle(rng.float() * 3.0, 11) {
    :distorted(pixel) = inverter.project(camera.to_pixel(ray)) else continue
    expect inverter.undistort(pixel) is :ideal(ideal)
      and (camera.normalize(ideal) - ray).length() < 1e-6
  }
}
