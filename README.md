# undistort

A Stet package that turns the distorted pixel positions of a calibrated camera into ideal ones. It
inverts the radial-tangential model by Newton iteration on the exact Jacobian. Strong barrel
coefficients make that model fold back on itself, so the package finds the radius where that
happens, and refuses pixels beyond it.

Add it to your project with `stet add PATH_TO_THIS_FOLDER lens/undistort`.

```stet
import lens/undistort { Calibration, Inverter, Point }

fn main() {
  camera = Calibration { fx: 500.0, fy: 500.0, cx: 320.0, cy: 240.0, k1: -0.3, p1: 0.001 }
  inverter = Inverter(camera, 640, 480)
  if inverter.folds_before_corners { Console.print("the corners can't be undistorted") }

  match inverter.undistort(Point { x: 100.0, y: 150.0 }) {
    :ideal(ideal) => Console.print("{ideal.x.to_fixed(2)}, {ideal.y.to_fixed(2)}")  // 80.70, 141.96
    :refused(reason) => Console.print("{reason}")
  }
}
```

demo/main.stet does the same for a list of pixels. One core does about 4 million pixels a second.

## Calls
| Call | What it does |
|-|-|
| `Inverter(camera, width, height, tolerance)` | Builds an inverter, or fails with a `SetupError`. The tolerance is in pixels, and is 1e-6 if you leave it out. |
| `inverter.undistort(pixel)` | Returns `:ideal(point)` or `:refused(reason)`. |
| `inverter.undistort_all(pixels)` | Returns one such outcome for each pixel, in order. |
| `inverter.folds_before_corners` | Is true if any of the image is beyond the fold, be it a corner or part of an edge. The inverter still answers for pixels that aren't. |
| `inverter.fold_radius()` | Returns the radius of the largest disc on which the model is one-to-one, in normalized ideal coordinates. It's infinite if the model never folds. |
| `camera.distort(ideal)` | Applies the model, from an ideal pixel to a distorted one. |
| `camera.normalize(pixel)`, `camera.to_pixel(point)` | Convert between pixels and normalized coordinates. To triangulate, normalize an ideal point, which gives the ray (x, y, 1). |

An ideal point is a pixel of a camera with the same focal lengths and principal point, and no
distortion. It may lie outside the image. The tolerance is on the distorted side: close to the fold
the model is almost flat, so the ideal point is much less certain than that.

| Refusal | When |
|-|-|
| `:outside_image` | The pixel isn't within (0, 0) to (width, height), edges included, or is NaN. |
| `:beyond_fold` | The pixel is in the image, but no ideal point within the fold radius distorts to it. |
| `:no_convergence` | No point was found within the tolerance, as when that's finer than floats can resolve. |

The finest tolerance grows with the image. An ordinary lens reaches 2e-15 of the image's longer side,
which is 1e-12 pixels for a side of 500, and 8e-12 for 4,000.

## The model
The coefficients are OpenCV's `k1, k2, p1, p2, k3`, and each is 0 if you leave it out. For an ideal
pixel (u, v):

    x = (u - cx) / fx,  y = (v - cy) / fy,  r² = x² + y²,  R = 1 + k1 r² + k2 r⁴ + k3 r⁶
    distorted u = cx + fx (x R + 2 p1 x y + p2 (r² + 2 x²))
    distorted v = cy + fy (y R + 2 p2 x y + p1 (r² + 2 y²))

## What's proved, and what isn't
The claims are about floats, so "the model" means the formula above as floats work it out, by Horner's
rule. Their terms are in definitions.stet, which calls none of the package's code. They take a
distance to be what std's `hypot` gives.

**Checked on every call,** with a proof that no answer skips the check:
- A returned point is finite, and the model sends it to within the tolerance of its pixel.
- A returned point is within `fold_radius()` of the optical axis.

**Proved:**
- `distort` computes the model, and `normalize` and `to_pixel` compute their parts of it.
- A pixel is refused as outside the image exactly when it is.
- A pixel in the image is refused as beyond the fold exactly when it's outside the fold's outline.
  That's given by a formula of the inverter's own calibration and `fold_radius()`.
- A finite fold radius is either where the calibration's slope turns negative, to the last float, on
  the side where its tangential terms pull inward, or a radius where those terms outweigh the radial
  ones. Even a real lens can have a radius of the second kind, past its fold.
- A lens whose slope on that side ends up negative, as with a negative `k1` alone, has a finite fold
  radius, and it's no farther out than a place where the slope turns negative.
- The flag is set if (0, 0), (width, 0), (0, height) or (width, height) would be refused as beyond the
  fold, and it's never set unless some pixel would be.
- A batch has one outcome for each pixel, in order, and each is what a single call gives.
- Building an inverter succeeds exactly when its numbers are in the ranges that NOTES.md gives, and
  a rejection names one that's out of range.
- No call panics, and building an inverter and undistorting always come to an end.

**Only tested:**
- That the model's formula is the right one, against values worked out by hand and by another solver.
- That the fold radius is the first fold, that no fold is missed when the slope turns positive again,
  and where a fold on another side is. These are compared with formulas, another solver and
  brute-force scans of random lenses.
- That the outline's formula describes the distorted fold circle, against a polygon drawn from
  `distort`.
- That the flag is set when the fold cuts an edge and no corner, which takes tangential terms far
  beyond a real lens's.
- That every pixel inside the image and the fold gets an answer. The proofs would allow
  `:no_convergence` for all of them. It's tested on a whole frame, and on random lenses, focal
  lengths, principal points and image sizes, at tolerances from 1e-12 of the longer side to 100 pixels.
- The default tolerance, and the finest one, for images with a longer side of 500 to 16,000 pixels.
