#!/bin/sh
# Releases programs that say `must not panic`. They're in a project of their own, since a caller's
# build proves less about this package than the package's own does.
set -eu

package=$PWD
work=$(mktemp -d)
trap 'rm -rf "$work"' EXIT

# A caller's build rejects any guard that's left to the prover of claims, whichever call it's in.
stet check -v undistort.stet > "$work/guards" 2>&1
if grep ': counted: ' "$work/guards"; then exit 1; fi
grep 'Guards .* 0 remain' "$work/guards"

stet new "$work/caller" tool empty
cd "$work/caller"
stet add "$package" lens/undistort

# Releases the program on standard input with that line above it, and expects it to print $1.
expect_release() {
  { printf 'must not panic\n\n'; cat; } > src/main.stet
  stet release -o out/caller
  printed=$(out/caller)
  [ "$printed" = "$1" ] || { echo "it printed: $printed"; exit 1; }
}

awk '/^```$/ { exit } is_code; /^```stet$/ { is_code = 1 }' "$package/README.md" |
  expect_release "the corners can't be undistorted
80.70, 141.96"

expect_release "true true true 12 12 1.05
the point is behind the camera
the pixel is outside the image
the pixel is behind the view" <<'END'
import lens/undistort { Calibration, Inverter, Point, Point3, View }

// It makes every call, and shows each type of refusal. A failure would be shown as it left main.
fn main() {
  camera = Calibration { fx: 500.0, fy: 500.0, cx: 320.0, cy: 240.0, k1: -0.3 }
  inverter = Inverter(camera, 640, 480)
  view = inverter.fit_view(4, 3, :filled)
  turned = View(inverter, 2.0, 2.0, 2.0, 1.5, 4, 3)
    .turned([[0.96, 0.0, -0.28], [0.0, 1.0, 0.0], [0.28, 0.0, 0.96]])
    .turned([[-1.0, 0.0, 0.0], [0.0, 1.0, 0.0], [0.0, 0.0, -1.0]])

  pixel = camera.distort(camera.to_pixel(camera.normalize(Point { x: 100.0, y: 150.0 })))
  point = Point3 { x: pixel.length(), y: pixel.dot(pixel * pixel / pixel), z: -1.0 }
  undistorts = inverter.undistort_all([pixel]) == [inverter.undistort(pixel)]
    and view.undistort_all([pixel]) == [view.undistort(pixel)]
    and turned.undistort_all([pixel]) == [turned.undistort(pixel)]
  projects = inverter.project_all([pixel]) == [inverter.project(pixel)]
    and inverter.project_points([point]) == [inverter.project_point(point)]
    and view.project(pixel) != turned.project(pixel)
  fits = inverter.fit_view(4, 3, :whole).camera.fx < view.camera.fx
  sizes = "{view.resampling_table().size} {turned.resampling_table().size}"
  Console.print("{undistorts} {projects} {fits} {sizes} {inverter.fold_radius().to_fixed(2)}")

  if inverter.project_point(point) is :refused(reason) { Console.print("{reason}") }
  if inverter.undistort(-pixel) is :refused(reason) { Console.print("{reason}") }
  if turned.undistort(pixel) is :refused(reason) { Console.print("{reason}") }
}
END
