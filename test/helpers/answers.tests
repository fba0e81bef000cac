// Ways to look at what a call returns.

import /point { Point }
import /projection { Projection }
import /turned_view { TurnedOutcome }
import /undistort { Inverter, Outcome }
import ./geometry { at }

// What undistorting returns, with or without a turn.
pub trait AnyOutcome { position(self) -> Point? }

Outcome is AnyOutcome {
  fn position(self) -> Point? {
    if self is :ideal(position) { position } else { none }
  }
}

TurnedOutcome is AnyOutcome {
  fn position(self) -> Point? {
    if self is :ideal(position) { position } else { none }
  }
}

pub fn is_at(outcome: any AnyOutcome, x: F64, y: F64) -> Bool {
  outcome.position() is some(position) and (position - at(x, y)).length() <= 1e-5
}

pub fn lands_at(projection: Projection, x: F64, y: F64) -> Bool {
  projection is :distorted(pixel) and (pixel - at(x, y)).length() <= 1e-5
}

pub fn ideal_of(inverter: Inverter, pixel: Point) -> Point {
  match inverter.undistort(pixel) {
    :ideal(ideal) => ideal
    :refused(reason) => panic("{pixel} was refused: {reason}")
  }
}

pub fn expect_answer(inverter: Inverter, pixel: Point) {
  again = inverter.calibration.distort(ideal_of(inverter, pixel))
  expect (again - pixel).length() <= inverter.tolerance
}
