# Notes

## Open questions
- A pixel that's just behind a turned view may get a position, and keeps it. If all of the image
  within the tolerance is behind the view too, no position can project back. The ticket asks both that
  an answered pixel stays answered and that answers project back. It stays answered, and the README
  names that as a limit. Should it be refused as `:behind_view` instead?

## Rules that must always hold
1. A point that I get back, when distorted again, lands within the tolerance of my pixel.
2. I never get an answer for a pixel outside the image.
3. I never get an answer for a pixel beyond the fold, nor a point from the far side of the fold.
4. A batch gives me one result for each pixel, in my order, and each is what a single call gives.
5. If any of my image is beyond the fold, at a corner or between two, I'm told when I build the
   inverter.
6. A pixel that's in the image and inside the fold gets its answer, unless rounding the solution to
   floats misses the tolerance, or I ask a turned view that it's behind.
7. A projected pixel is in the image, and never comes from behind the camera or beyond the fold.
8. A filled view has no blank, and a whole view cuts off no ray that projects. Once turned, a view
   counts as neither.
9. A position that a view gives me is inside the fold and, distorted again, lands within the
   tolerance of my pixel.
10. A view's table, turned or not, is exactly what projecting its pixel centers gives.
11. A program that uses the package still builds after a change, and gets the same answers.
12. A program that says `must not panic` can use every call, and be released.
13. What undistorting gives me projects back to within the tolerance of my pixel, through the same
    inverter or view, within the README's limits.

## Other rules
- An inverter needs finite focal lengths above 0, a finite principal point, a width and a height of
  at least 1, and a finite tolerance above 0. The principal point may be outside the image.
- A width or a height above 2^53 is rounded to the nearest float.
- A coefficient beyond ±1e100 is rejected, since finding the fold could overflow.
- The first fold counts, even if the model becomes one-to-one again farther out.
- Tangential terms make the model fold sooner in some directions than in others. The fold radius is
  the soonest, and it holds in every direction.
- A pixel within rounding error of the fold may be answered or refused.
- A view's focal lengths, principal point and size are held to the same ranges as an inverter's.
- Projecting allows no tolerance at the image's edges. An answer that would land outside is moved to
  land inside. If no such answer is found, the pixel keeps the first one, and isn't refused.
- A pixel overflows if any step of the model does, so a ray over about 1e154 from the axis never
  projects, even with no distortion.
- Fitting reports a bad size first, then a principal point that isn't strictly inside the image.
- A fitted scale is 0.05% to the safe side of the best one.
- Floats can't hold a fitted view if its scale would overflow, or if a focal length, or an edge's
  distance from the axis in focal lengths, would be outside about 2e-308 to 2e308.
- A matrix is checked for entries that aren't finite, then for its product with its transpose, and
  then for its determinant. The product is M Mᵀ, whose entries are the dot products of the rows.
- A rounded matrix is used as it's given. Projecting undoes it by its inverse, and not its transpose.
- A pixel within the tolerance of being behind a turned view may be answered even if it's behind.
- A turned view refuses a position as outside the image if its direction overflows, which takes about
  1e308 focal lengths from the view's principal point.
