// Ways to look at what a call returns.

import /projection { Projection }
import ./geometry { at }

pub fn lands_at(projection: Projection, x: F64, y: F64) -> Bool {
  projection is :distorted(pixel) and (pixel - at(x, y)).length() <= 1e-5
}
