# Notes

## Rules that must always hold
1. What undistorting gives me, through an inverter or any view, is inside the fold. Distorted again,
   it lands within the tolerance of my pixel. It also projects back to within that, through the same
   inverter or view, within the README's limits.
2. I never get an answer for a pixel that's outside the image or beyond the fold.
3. Any other pixel gets its answer, unless rounding the solution to floats misses the tolerance, or I
   ask a turned view that it's behind.
4. A projected pixel is in the image, and never comes from behind the camera or beyond the fold.
5. A batch gives me one result for each input, in my order, and a view's table gives me one for each
   of its pixel centers. Each is exactly what a single call gives.
6. If any of my image is beyond the fold, at a corner or between two, I'm told when I build the
   inverter.
7. A filled view has no blank, and a whole view cuts off no ray that projects. Once turned, a view
   counts as neither.
8. A program that says `must not panic` can use every call, and be released.

## Other rules
- A width or a height above 2^53 is rounded to the nearest float.
- The first fold counts, even if the model becomes one-to-one again farther out. Tangential terms make
  it come sooner in some directions than in others. The fold radius is the soonest, and it holds in
  every direction.
- A pixel within rounding error of the fold may be answered or refused.
- Projecting allows no tolerance at the image's edges. An answer that would land outside is moved to
  land inside. If no such answer is found, the pixel keeps the first one, and isn't refused.
- A pixel overflows if any step of the model does, so a ray over about 1e154 from the axis never
  projects, even with no distortion. A turned view's direction overflows at about 1e308 focal lengths
  from the view's principal point.
- Fitting reports a bad size first, then a principal point that isn't strictly inside the image.
- A fitted scale is 0.05% to the safe side of the best one.
- Floats can't hold a fitted view if its scale would overflow, or if a focal length, or an edge's
  distance from the axis in focal lengths, would be outside about 2e-308 to 2e308.
- A matrix's product with its transpose is M Mᵀ, whose entries are the dot products of the rows.
- A rounded matrix is used as it's given. Projecting undoes it by its inverse, and not its transpose.
