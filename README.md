# undistort

A real lens bends straight lines, so a camera's pixels have to be corrected before you triangulate from
them or draw over them. This Stet package takes a camera's calibration, and turns its distorted pixel
positions into the ideal ones that a camera without distortion would see. It can also project points
into the image, and make the table that undistorts a whole picture, turned by a rotation if you like.

The calibration's radial-tangential model has no formula for its inverse, so the package solves each
pixel by Newton iteration. Strong barrel coefficients make that model fold back on itself, so that two
ideal points share one pixel. The package finds the radius where that happens, which it calls the fold,
and refuses pixels beyond it rather than give a wrong answer.

## Undistorting a pixel
Add the package to your project with `stet add PATH_TO_THIS_FOLDER lens/undistort`. Then put this in
src/main.stet, and run it with `stet run`. It builds an inverter from a calibration and the image's
size, and asks it for one pixel.

```stet
import lens/undistort { Calibration, Inverter, Point }

fn main() {
  camera = Calibration { fx: 500.0, fy: 500.0, cx: 320.0, cy: 240.0, k1: -0.3, p1: 0.001 }
  inverter = Inverter(camera, 640, 480)
  if inverter.folds_before_corners { Console.print("the corners can't be undistorted") }

  match inverter.undistort(Point { x: 100.0, y: 150.0 }) {
    :ideal(ideal) => Console.print("{ideal.x.to_fixed(2)}, {ideal.y.to_fixed(2)}")
    :refused(reason) => Console.print("{reason}")
  }
}
```

It prints:

```text
the corners can't be undistorted
80.70, 141.96
```

When the answer is distorted again, it lands within the tolerance of your pixel. That's a millionth of
a pixel unless you choose another.

`stet run demo/main.stet`, in this folder, does the same for a list of pixels. One core does about 4
million pixels a second. A program that says `must not panic` can use every call, and be released.

## An overlay
To draw something over the picture, project it from the camera's frame. The bare model would draw the
second of these points in the middle of the picture, and the third on top of the first. Projecting
refuses both.

```stet
import lens/undistort { Calibration, Inverter, Point3 }

fn main() {
  camera = Calibration { fx: 500.0, fy: 500.0, cx: 320.0, cy: 240.0, k1: -0.3 }
  landmarks = [
    Point3 { x: 1.0, y: 0.5, z: 2.5 },
    Point3 { x: 1.8, y: 0.0, z: 1.0 },
    Point3 { x: -1.0, y: -0.5, z: -2.5 },
  ]

  for projection in Inverter(camera, 640, 480).project_points(landmarks) {
    match projection {
      :distorted(pixel) => Console.print("draw at {pixel.x.to_fixed(1)}, {pixel.y.to_fixed(1)}")
      :refused(reason) => Console.print("skip it: {reason}")
    }
  }
}
```

It prints:

```text
draw at 508.0, 334.0
skip it: the point is beyond the radius where the lens model folds back
skip it: the point is behind the camera
```

## A whole picture
A view is a camera without distortion that looks along the same axis. Its table says where in the
photo to read each of its pixels. Make the table once, and use it for every frame.

```stet
import lens/undistort { Calibration, Inverter }

fn main() {
  camera = Calibration { fx: 500.0, fy: 500.0, cx: 320.0, cy: 240.0, k1: -0.3 }
  view = Inverter(camera, 640, 480).fit_view(640, 480, :filled)  // Or :whole, to lose nothing
  sources = view.resampling_table()

  photo = List.filled(640 * 480, u8(128))  // Gray levels, row by row
  picture = sources.map(source => match source {
    // This takes the nearest pixel. A source may be right on the photo's far edge.
    :distorted(at) => photo[at.y.to_int_clamped(0, 479) * 640 + at.x.to_int_clamped(0, 639)]
    :refused(_) => 0  // A blank, which a filled view never has
  })

  Console.print("{picture.size} pixels, with fx = {view.camera.fx.to_fixed(0)}")
}
```

It prints:

```text
307200 pixels, with fx = 459
```

A fit usually takes about 10 ms, and some take 20 ms or more. A table of 5472 by 3648 takes about a
second, and 24 bytes an entry.

## A turned view
To line up the rows of a stereo pair, or to pan or tilt, turn a view by a 3 by 3 matrix, given row by
row. **The matrix takes a direction in the camera's frame to the same direction in the view's frame,**
as a stereo calibration's does. So its last row is where the view looks, in the camera's frame. If
yours goes the other way, transpose it.

```stet
import lens/undistort { Calibration, Inverter, Point, View }

fn main() {
  camera = Calibration { fx: 500.0, fy: 500.0, cx: 320.0, cy: 240.0, k1: -0.3 }
  view = View(Inverter(camera, 640, 480), 250.0, 250.0, 160.0, 120.0, 320, 240)

  // This looks about 16 degrees to the right.
  panned = view.turned([[0.96, 0.0, -0.28], [0.0, 1.0, 0.0], [0.28, 0.0, 0.96]])
  Console.print("{panned.resampling_table().size} entries")

  // So the middle of the photo is left of the view's middle.
  match panned.undistort(Point { x: 320.0, y: 240.0 }) {
    :ideal(at) => Console.print("{at.x.to_fixed(2)}, {at.y.to_fixed(2)}")
    :refused(reason) => Console.print("{reason}")
  }
}
```

It prints:

```text
76800 entries
87.08, 120.00
```

## Pixel centers
An image, and a view too, runs from (0, 0) to (width, height), so pixel centers are on halves. If you
put them on whole numbers, as OpenCV does:
- **Add 0.5** to `cx` and `cy`, for a calibration or a view that you build, and to both coordinates of
  each pixel or position that you pass in.
- **Take 0.5 off** both coordinates of each pixel or position that you get back, a table's entries
  included, and off a `cx` or `cy` that you read back, such as a fitted view's.

Focal lengths, coefficients, sizes, normalized coordinates, points in space, matrices, and a table's
columns and rows stay as they are.

## Calls
| Call | What it does |
|-|-|
| `Inverter(camera, width, height, tolerance)` | Builds an inverter, or fails with a `SetupError`. The tolerance is in pixels, and is 1e-6 if you leave it out. |
| `inverter.undistort(pixel)` | Returns `:ideal(point)` or `:refused(reason)`. |
| `inverter.undistort_all(pixels)` | Returns one such outcome for each pixel, in order. |
| `inverter.folds_before_corners` | Is true if any of the image is beyond the fold, be it a corner or part of an edge. The inverter still answers for pixels that aren't. |
| `inverter.fold_radius()` | Returns the radius of the largest disc on which the model is one-to-one, in normalized ideal coordinates. It's infinite if the model never folds. |
| `inverter.project(ideal)`, `inverter.project_point(point)` | Project an ideal pixel, or a `Point3` in the camera's frame, whose ray is (x/z, y/z, 1). They return `:distorted(pixel)` or `:refused(reason)`. |
| `inverter.project_all(ideals)`, `inverter.project_points(points)` | Return one such `Projection` for each, in order. |
| `camera.distort(ideal)` | Applies the bare model, from an ideal pixel to a distorted one, even beyond the fold. |
| `camera.normalize(pixel)`, `camera.to_pixel(point)` | Convert between pixels and normalized coordinates. To triangulate, normalize an ideal point, which gives the ray (x, y, 1). |

An inverter needs finite focal lengths above 0, a finite principal point, coefficients within ±1e100, a
width and a height of at least 1, and a finite tolerance above 0. A `SetupError` names the first of
those that's wrong. The principal point may be outside the image.

An ideal point is a pixel of a camera with the same focal lengths and principal point, and no
distortion. It may lie outside the image. The tolerance is on the distorted side: close to the fold
the model is almost flat, so the ideal point is much less certain than that.

Undistorting gives the first `Refusal` that applies:

| Refusal | When |
|-|-|
| `:outside_image` | The pixel isn't within (0, 0) to (width, height), edges included, or is NaN. |
| `:beyond_fold` | The pixel is in the image, but no ideal point within the fold radius distorts to it. |
| `:no_convergence` | No point was found within the tolerance, and even the true solution misses it once it's rounded to floats. With an ordinary camera and view, that takes a very fine tolerance. |

An answer projects back to within the tolerance of its pixel, through the same inverter, view or turned
view, even from the image's edge. The exceptions are a [very fine tolerance](#very-fine-tolerances),
and a pixel that's just [behind a turned view](#turned-views).

Projecting gives the first `ProjectionRefusal` that applies:
1. `:outside_image`, if a coordinate that you gave is NaN or infinite.
2. `:behind_camera`, if z is 0 or less.
3. `:beyond_fold`, if the ray is farther from the axis than the fold radius.
4. `:outside_image`, if the distorted pixel is outside the image, or overflows.

## Views
| Call | What it does |
|-|-|
| `View(inverter, fx, fy, cx, cy, width, height)` | Builds a view, or fails with a `SetupError`. Its numbers are held to the same ranges as an inverter's. |
| `inverter.fit_view(width, height, :filled)` | Fits the widest view in which every position projects, edges included. |
| `inverter.fit_view(width, height, :whole)` | Fits the narrowest view that holds every ray that projects. |
| `view.camera`, `view.width`, `view.height`, `view.inverter` | Read it back. The camera is a `Calibration` with the view's `fx`, `fy`, `cx` and `cy`, and no distortion. |
| `view.project(position)` | Projects a position of the view, even one outside its rectangle. |
| `view.undistort(pixel)`, `view.undistort_all(pixels)` | Undistort to the view's positions, which may lie outside its rectangle. The refusals are an inverter's, and the tolerance still counts distorted pixels. |
| `view.turned(rows)` | Returns a `TurnedView`, or fails with a `RotationError`. The first view stays as it was. |
| `view.resampling_table()` | Returns what projecting (i + 0.5, j + 0.5) gives for column i and row j, at index `j * width + i`. Over 100 million entries, it fails with a `TableError`. |

A fitted view has its principal point at the same fractions of its width and height as the
calibration's. Its focal lengths are the calibration's times one scale, which is within 0.1% of the
best, on the safe side. Fitting fails with a `FitError`: `:bad_image_size`,
`:principal_point_not_inside` unless the calibration's is strictly inside the image, or
`:out_of_float_range` if floats can't hold the view.

### Turned views
A `TurnedView` has the same fields and calls as a `View`, but is a type of its own. Where you need one
type for both, turn the plain view by the identity.
- In its frame, the position (u, v) looks along ((u - cx) / fx, (v - cy) / fy, 1). It projects as a
  point in that direction does, so it may be `:behind_camera`, or `:outside_image` if the direction
  overflows.
- Undistorting returns a `TurnedOutcome`. Its `TurnedRefusal` is one of an inverter's, or else
  `:behind_view` for a pixel that's 90 degrees or more from where the view looks. Making sure of that
  takes about 15 times as long as an answer.
- A pixel that's behind the view, but within the tolerance of being in front, may get a position
  instead. If all of the image near that pixel is behind the view too, or all but a thin sliver,
  projecting may refuse the position as `:outside_image`.
- `turned.rotation` is the `Matrix` as you gave it. Turning again replaces it, and doesn't add to it.
- A fitted view can be turned, but then it's no longer filled or whole.

A matrix may be rounded. A rotation that's rounded to four decimal places is always accepted, and one
that's rounded to three may not be. A matrix is rejected with the first `RotationError` that applies:
1. `:not_finite`, if an entry is NaN or infinite.
2. `:not_orthonormal`, if its product with its transpose is over 0.001 from the identity in any entry.
3. `:mirrored`, if its determinant isn't above 0.

## Very fine tolerances
With an ordinary camera and the default tolerance, you can skip this section.

Floats limit how fine a tolerance can be met, and the limit grows with the image. An ordinary lens
reaches 2e-15 of the longer side of the smallest rectangle that holds both the image and the principal
point. Below that, some pixels may be refused as `:no_convergence`.
- If the principal point is in the image, that's the image's longer side. It gives 1e-12 pixels for a
  side of 500, and 8e-12 for 4,000.
- For a crop of 128 by 128 whose principal point is at (2736, 1824), the side is 2,736. It gives
  5.472e-12 pixels.

For an answer to be sure to project back, the tolerance has to be no finer than that figure. For a
view, it also has to be at least 2e-15 of the view's `cx` and `cy`, counted in the calibration's pixels,
as in `|view cx| * fx / view fx`. For a turned view, it has to be at least 2e-15 of the calibration's
`fx` and `fy` as well. With a finer one, you may get an answer that projecting refuses as
`:outside_image`.

## The model
The coefficients are OpenCV's `k1, k2, p1, p2, k3`, and each is 0 if you leave it out. Other models,
such as rational, thin-prism and fisheye ones, aren't supported, and nor is skew. For an ideal pixel
(u, v):

    x = (u - cx) / fx,  y = (v - cy) / fy,  r² = x² + y²,  R = 1 + k1 r² + k2 r⁴ + k3 r⁶
    distorted u = cx + fx (x R + 2 p1 x y + p2 (r² + 2 x²))
    distorted v = cy + fy (y R + 2 p2 x y + p1 (r² + 2 y²))

## What's proved, and what isn't
The proofs are about floats, so "the model" means the formula above as floats work it out. They take
three things on trust, which are **only tested**:
- **The model's formula** is the right one. It's compared with values worked out by hand and by another
  solver.
- **The fold is where the package says.** Below, "inside the fold" means that a ray is within
  `fold_radius()` of the axis, and "beyond the fold" that a pixel is outside a formula for that circle's
  distorted outline. So it's only tested that no answer comes from past the lens's real first fold. The
  radius is compared with formulas, another solver and scans of random lenses, and the outline with a
  polygon drawn from `distort`.
- **A turned view looks the way that's described.** The proofs take a position's ray from a formula for
  the matrix's inverse. It's compared with known values, and with random rounded matrices followed
  forward.

The claims' terms are in definitions.stet, which calls none of the package's code, and in the `spec fn`s
of projection.stet and turned_view.stet.

**These are checked on every call,** with a proof that no answer skips the check:
- An undistorted point, from an inverter or any view, is finite, and the model sends its ray to
  within the tolerance of its pixel.
- That ray is in front of the camera, and inside the fold.
- A projected pixel is in the image, and its ray is in front of the camera and inside the fold.

**These are proved:**
- `distort` computes the model, and `normalize` and `to_pixel` compute their parts of it.
- Undistorting refuses a pixel as outside the image exactly when it is, and a pixel in the image as
  beyond the fold exactly when it is.
- A lens that turns back for good, as with a negative `k1` alone, gets a finite fold radius.
- With no tangential terms, a finite fold radius is a place where the model turns back, though it isn't
  proved to be the first. With them, the proof also allows any radius where they outweigh the radial
  terms, and even a real lens can have such a radius past its fold.
- `folds_before_corners` is set if a corner of the image is beyond the fold, and never unless some pixel
  of the image is.
- Projecting gives the first refusal that applies, and the model's pixel if none does.
- A batch has one result for each input, in order, and each is what a single call gives.
- Any view's table has the projection of each pixel center, row by row, and fails exactly when it
  would have over 100 million entries.
- Turning succeeds exactly when the matrix passes the three checks above. The new view has that matrix,
  and the same inverter, camera and size.
- A pixel is refused as behind a turned view only if it's within the tolerance of a ray that's inside
  the fold and isn't in front of the view.
- Building an inverter or a view succeeds exactly when its numbers are in the ranges given above,
  and a rejection names one that's out of range.
- A fitted view has the size that you asked for, its principal point at the calibration's fractions,
  and one scale on both focal lengths. A bad size or principal point always fails with that reason.
- No call panics, and building, undistorting, projecting, fitting, turning and making a table
  always come to an end.

**These are only tested:**
- You get an answer at all, for a pixel that's in the image, isn't beyond the fold and isn't behind a
  turned view. The proofs would allow `:no_convergence` every time. It's tested on whole frames, and on
  random lenses, cameras and rotations. The random tolerances go up to 100 pixels, and down to 1e-12 of
  the image's longer side for an inverter, or 1e-6 pixels for a turned view.
- You get an answer at any finer tolerance that the rounded solution meets. Inverters and both kinds of
  view are compared with a solver in big integers.
- An answer projects back. It's tested on and near the edges of random images, through both kinds of
  view, and where the fold or a turned view's side crosses an edge.
- A pixel behind a turned view gets `:behind_view`, unless it's within the tolerance of being in front.
- A rotation that's rounded to four places is accepted. That moves its product with its transpose by
  under 0.0002, and is tested on random rotations.
- The flag is set when the fold cuts an edge and no corner, which takes tangential terms far beyond a
  real lens's.
- A filled view has no blank, a whole view cuts off no ray that projects, and the scale is within 0.1%
  of the best and doesn't depend on the tolerance. The proofs would allow any scale, or
  `:out_of_float_range` for every fit. Fits are compared with known scales, and with scans of random
  lenses. At extreme sizes and strengths, only the safe side is tested.
- A setup with several faults is rejected for the first.
- The default tolerance is 1e-6, and an ordinary lens reaches the finest one. That's tested on images of
  1 to 16,000 pixels a side, with the principal point up to 1e9 pixels away, and corners up to 45
  degrees from the axis.

## Working on the package
`stet prove --thorough` proves the claims, and `stet test --thorough --scripts` runs every test. NOTES.md
has the rules that a change has to keep. A caller's patterns may name every case of a public type, or
every field of a `View`, so adding one would stop such a program from building.

The calls are in undistort.stet, view.stet and turned_view.stet, and solver.stet tells how an answer is
found. A module's tests are beside it. The folder test/ holds the tests that span several modules, and
the scripts, which build programs as a user would. The cameras and other helpers that tests share are in
test/helpers/.

The spec functions and the tests' plain versions look like copies of the code on purpose. Keep them
apart from it, or one slip would change both.
