// How much the limits resist each way of moving a table's vectors.
//
// A curve whose spreads are samples is like a rod: it's easy to move as a whole, and hard to bend.
// In the coordinates that this gives, every move of the same length meets about the same
// resistance.

import math
import ./goal { Aim, Goal }
import ./matrix { Matrix, add_scaled }
import ./roots

// The lower triangle of the root of a matrix that has a row for each series.
pub type Stiffness { root: Matrix }

// What a squared miss counts for. A miss of a close hedge counts in proportion to its own risk.
pub fn of_risk(aim: Aim) -> F64 { max(aim.risk, aim.allowance).powi(-2) }

pub fn of_entries(goal: Goal) -> F64 { 1.0 / min(goal.entry_allowance, 1.0) }

// Returns none if the limits differ by too much for floats.
pub fn Stiffness.new(goal: Goal) -> Stiffness? {
  var rows = List.filled_by(goal.original.size(), i => List.filled(i + 1, 0.0))
  for aim in goal.aims {
    scale = of_risk(aim)
    for at, a in aim.terms {
      for b in aim.terms[..at + 1] { rows[a.row][b.row] += scale * a.weight * b.weight }
    }
  }

  var root = Matrix()
  for i, entries in rows {
    if not roots.add_row(edit root, entries, entries[i] + of_entries(goal)) { return none }
  }

  Stiffness { root }
}

pub simd fn Stiffness.point_of(self, vectors: Matrix) -> Matrix {
  var point = vectors.map(vector => List.filled(vector.size, 0.0))
  for i, entries in @root {
    for j, entry in entries { add_scaled(edit point[j], vectors[i], entry) }
  }

  point
}

// Undoes `point_of`.
pub simd fn Stiffness.vectors_at(self, take point: Matrix) -> Matrix {
  for i, entries in reverse @root {
    for edit loading in point[i] { loading /= entries[i] }
    for j, entry in entries[..i] {
      if entry != 0.0 {
        point.edit_two(j, i, (to, from) => add_scaled(edit to, from, -entry))
      }
    }
  }

  point
}

// Takes a slope along the vectors, and returns the slope along their point.
pub simd fn Stiffness.slope_at_point(self, take slope: Matrix) -> Matrix {
  for i, entries in @root {
    for j, entry in entries[..i] {
      if entry != 0.0 {
        slope.edit_two(i, j, (to, from) => add_scaled(edit to, from, -entry))
      }
    }

    for edit rate in slope[i] { rate /= entries[i] }
  }

  slope
}

// How hard each series is pushed back, when each is moved by these amounts in one direction.
pub fn Stiffness.resistance(self, moves: [F64]) -> List<F64> {
  var half = List.filled(moves.size, 0.0)
  for i, entries in @root { add_scaled(edit half[..i + 1], entries, moves[i]) }
  @root.map(entries => math.dot(entries, half[..entries.size]))
}
