# Notes

## Open questions
- **Where does the image rectangle end?** SPEC.md doesn't say. It runs from (0, 0) to (width, height),
  edges included. A caller who puts pixel centers on whole numbers loses the half pixel left of
  and above the first ones, and gains one at the far edges.
- **Which coefficients?** SPEC.md gives no count. There are three radial and two tangential ones,
  as in the usual five-number calibration. Rational, thin-prism and skew terms aren't modeled.
- **Is a flagged calibration still usable?** It's taken to be, since SPEC.md also has pixels past the
  fold refused one by one. So the flag is a field of the inverter, and not a failure to build it.
- **Should rule 6 hold when rounding the solution misses the tolerance?** The pixel is then refused
  as `:no_convergence`, though another float might land within it. At the default tolerance, that
  starts when one focal length is about a billion times the other. Answering would take a search
  among the floats nearby.

## Rules that must always hold
1. A point that I get back, when distorted again, lands within the tolerance of my pixel.
2. I never get an answer for a pixel outside the image.
3. I never get an answer for a pixel beyond the fold, nor a point from the far side of the fold.
4. A batch gives me one result for each pixel, in my order, and each is what a single call gives.
5. If any of my image is beyond the fold, at a corner or between two, I'm told when I build the
   inverter.
6. A pixel that's in the image and inside the fold gets its answer, unless floating point can't
   reach the tolerance.

## Other rules
- An inverter needs finite focal lengths above 0, a finite principal point, a width and a height of
  at least 1, and a finite tolerance above 0. The principal point may be outside the image.
- A width or a height above 2^53 is rounded to the nearest float.
- A coefficient beyond ±1e100 is rejected, since finding the fold could overflow.
- The first fold counts, even if the model becomes one-to-one again farther out.
- Tangential terms make the model fold sooner in some directions than in others. The fold radius is
  the soonest, and it holds in every direction.
- A pixel within rounding error of the fold may be answered or refused.
