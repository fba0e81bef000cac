# Reviews

## 2027-01-07, at 4e7e41b
One small bug, a needless refusal at very fine tolerances. No wrong point, panic or slow call was seen.

Camera A has fx = fy = 500, cx = 320, cy = 240 and k1 = -0.3, at 640 by 480. V is its view with
fx = fy = 250, cx = 160 and cy = 120, at 320 by 240.

### What I tried
All of it went through a caller in another project, and was compared with a separate model in Python.
- 3,000 random lenses: ordinary, very strong, very weak, almost flat and dented. I compared each fold
  radius with a scan of the Jacobian, and each flag with a scan of the edges.
- About 490,000 pixels made from known rays, on those lenses, through an inverter, a view and a turned
  view with a rounded matrix. Many were next to the fold, or to 90 degrees from where the view looks.
- Both fits of 1,000 lenses, with off-center principal points and images as thin as 8192 by 1. None had
  a blank, cut off a ray or was over 0.1% from the best. The slowest took 12 ms.
- Whole frames of seven realistic cameras, at tolerances of 1, 1e-6 and the README's finest, plain and
  panned by 90 degrees. None had a `:no_convergence`. A table of 100 million entries took 3.3 s.
- 4,000 setups with numbers from 5e-324 to 1.7e308, matrices on each side of the 0.001 limit, a half
  turn, and the README's four examples.

### Bugs
1. **At a very fine tolerance, a pixel is refused though its rounded solution lands exactly on it.**
   - Input: `Calibration { fx: 4000.0, fy: 4000.0, cx: 2736.0, cy: 1824.0, k1: -0.1 }` at 5472 by 3648,
     with a tolerance of 1e-12. Undistort (480, 2910).
   - Right answer: the ideal point (379.22581271083317, 2958.5109784556894). That's the solution to 50
     digits, rounded to floats. It's well inside the fold, and `camera.distort` sends it to exactly
     (480, 2910). Rule 6 in NOTES.md promises an answer "unless rounding the solution to floats misses
     the tolerance", and here it doesn't miss.
   - What happened: `:refused(:no_convergence)`. That frame has 5,291 such refusals in 20 million pixels.
     On three cameras, all but one of the refusals that I sampled had a rounded solution that lands
     within the tolerance.
   - A smaller case: A at 1e-13 refuses (620, 160), though (679.9370680214935, 144.01678186093505)
     distorts to exactly that.
   - It's minor. I saw it only below the README's finest tolerance, 2e-15 of the longer side, but rule 6
     makes no exception for that.

### For the owner to decide
README.md or NOTES.md names each of these, so they aren't bugs, but they could hurt a user.
- **A pixel on the image's edge may not project back.** With A's k1 changed to 0.1, at the default
  tolerance, (0, 0) undistorts to (17.3296…, 12.9972…), and projecting that gives `:outside_image`.
  On three of the seven cameras, that happens to over half of the border. An overlay of the image's outline
  would have gaps. Should projecting allow the tolerance at the edges?
- **Near the fold, an answer can be far less exact than the tolerance.** With A's k1 changed to -0.5,
  (592.165526935084, 240) comes from x = 728.244. The answer is 0.004 pixels off at the default
  tolerance, 0.9 off at 0.01, and 7.6 off at 0.5, with no warning.
- **A lens that only just fails to fold isn't flagged.** With k1 = -0.5 and k2 = 0.1126 on A, the
  pixels (628, 240) and (629, 240) undistort to points 74 pixels apart. With k2 = 0.1124 the lens is
  flagged. Is a warning wanted for the first one too?
- **A pixel just behind a turned view can get a position.** Turn V by the rows (0.6, 0, -0.8), (0, 1, 0),
  (0.8, 0, 0.6). The pixel (8.28, 240) is `:behind_view` at the default tolerance, but at 0.5 it's at
  (-1407106.2, 120). The README's section on views gives no such exception.
- **A turned view can't be passed where a `View` is expected,** though the ticket says that turning
  "gives a new view". This is already the first open question in NOTES.md.

## 2027-01-07, a second look, at 41aa606
One small bug: a crop doesn't reach the README's finest tolerance. No wrong point, panic or slow call
was seen. The code is the same as in the review above, so its bug still stands.

### What I tried
All of it went through callers in other projects.
- **Other versions and builds.** 2,000 random lenses with 200 pixels each gave the same bits before
  views were added, before turning was added, and now. So did their fits and tables, in the last two.
  The development, plain, release and JavaScript builds all agree.
- **A caller's side.** Eight ways to forge or edit an inverter or a view don't compile. Refusals and
  failures print their messages, table sizes that overflow fail, eight tasks can share a turned view,
  and `stet prove deps` passes.
- **Ties.** Nine lenses whose slope just touches 0 get a fold exactly when exact arithmetic gives one.
  I also tried corners and edges exactly on the fold, and exact quarter turns.
- **Known answers.** 58,000 sightings from 300 stereo rigs, with pixel centers on whole numbers and the
  README's rule for 0.5, came within 1e-6 of their rectified positions. Mirroring, transposing or
  enlarging 400 cameras moved their answers and fits to match.
- **Changing only the tolerance,** from 10 to 1e-300, on 14 cameras that include a telephoto, a line
  scanner and two crops. The slowest frame took 9 µs a pixel. 600 centered cameras reach the README's
  finest tolerance, as an inverter, a filled view and a panned view.
- **The time of 2,000 fits.** The median was 7 ms, and the slowest 20 ms, where the README says about 10.

### Bugs
1. **A crop of an ordinary camera doesn't reach the README's finest tolerance.**
   - Input: `Calibration { fx: 4000.0, fy: 4000.0, cx: 2736.0, cy: 1824.0, k1: -0.1 }` at 500 by 500,
     with a tolerance of 1e-12. That's the top left corner of the first review's frame, and NOTES.md
     allows a principal point outside the image. Undistort (449, 436).
   - Right answer: (329.86692390882877, 363.6971099193067), the solution to 50 digits, rounded to
     floats. It projects to (448.99999999999955, 436), which is within the tolerance, so rule 6 promises
     an answer. So does the README: "An ordinary lens reaches 2e-15 of the image's longer side, which
     is 1e-12 pixels for a side of 500."
   - What happened: `:refused(:no_convergence)`, for that one pixel of 250,000. So the first review's
     bug isn't only below the README's figure.
   - A smaller crop is worse. At 128 by 128 and the README's 2.56e-13, 329 of 16,384 pixels are refused,
     such as (27, 0). On a 64 by 64 crop of a like camera, the rounded solution missed too, for each of
     100 refusals that I checked. So mending rule 6 wouldn't be enough to make the README's figure true.
   - It's minor. No crop had a refusal at 1e-9 or at the default tolerance.

### For the owner to decide
- **A program that says `must not panic` can't be released with this package.** Put that line above the
  README's first example, and `stet release` fails with an unproved guard at fold.stet:76, and four other
  places. `--thorough` fails too, and a table adds three more, from view.stet:150. The README's "No call
  panics" is still proved in the package itself, and the caller is released with
  `must only panic explicitly`. Should the stricter line work for callers?
- **A slight tangential term can cost pixels on a side that never folds.** Give A k1 = -0.5, k2 = 0.1126
  and p2 = 0.001. To the right of the principal point the model never turns back, and (894.438, 240)
  distorts to (630, 240). But that pixel is `:beyond_fold`, as is 15% of the frame, because of a fold
  on the left. With p2 = 0, none is. NOTES.md names this, and the lens is flagged.
- **A true rotation that's rounded to three places is often rejected.** That happened to 22% of 5,000
  random ones, and to a pan of 6 degrees, with the rows (0.995, 0, -0.105), (0, 1, 0), (0.105, 0, 0.995).
  None was rejected at four places. It follows the ticket's limit of 0.001, but the README says "A matrix
  may be rounded" without saying how far.
