// Matrices to turn views by.

import math { tau }
import random { Rng }
import /rotation { Matrix }
import ./geometry { toward }
import ./random_numbers { within }

pub const no_turn: Matrix = [[1.0, 0.0, 0.0], [0.0, 1.0, 0.0], [0.0, 0.0, 1.0]]

// It looks about 16 degrees to the right.
pub const pan: Matrix = [[0.96, 0.0, -0.28], [0.0, 1.0, 0.0], [0.28, 0.0, 0.96]]

// Returns any rotation, with each entry off by up to `error`. That's close to the most allowed if
// it's left out.
pub fn random_rotation(edit rng: Rng, error: F64 = 0.00025) -> Matrix {
  var rows = no_turn
  for (i, j) in [(0, 1), (1, 2), (2, 0)] {
    turn = toward(tau * rng.float())
    for edit row in rows {
      (row[i], row[j]) = (row[i] * turn.x - row[j] * turn.y, row[i] * turn.y + row[j] * turn.x)
    }
  }

  for edit row in rows {
    for edit entry in row { entry += within(edit rng, error) }
  }

  rows
}
