// Establishes a guarantee for every exposure at once.
//
// Take an exposure of size z, whose variance is a in the original and b in the restored table. It
// meets a guarantee with share s and floor f if neither of these margins is negative:
//
//   (1 + 2s) a - b + f² z²              so its risk hasn't risen too far
//   b (1 + s) / (1 - s) - a + f² z²     so it hasn't fallen too far
//
// That's a little cautious, by about s² of a variance. In return, each margin is the variance that
// some matrix gives the exposure. If Cholesky's method finds that matrix's root, the margin is a
// sum of squares, whatever the amounts are.

import math
import ./guarantee { Guarantee }
import ./original { Table }
import ./packed { PackedTable }

// Nearer to 1, the restored table's weight would magnify rounding until it swamped the floor.
const largest_share = 0.9

// The weights of an exposure's two variances, and of its squared size.
pub data Margin { original: F64, restored: F64, size: F64 }

pub data Margins { share: F64, rising: Margin, falling: Margin }

pub fn Margins.new(original: Table, guarantee: Guarantee) -> Margins {
  // No exposure of size 1 has more variance than this (Gershgorin's theorem).
  var most_variance = 1.0
  for row in 0..original.size() {
    most_variance = max(most_variance, math.sum_of(original.row(row), entry => entry.abs()))
  }

  // No risk can move by more than this floor allows, and a larger one's square could overflow.
  floor = min(guarantee.floor, F64(original.size() + 1))

  // A high floor lets even the largest risk move by more than the share.
  share = min(max(guarantee.share, floor / most_variance.sqrt()), largest_share)
  Margins {
    share,
    rising: Margin { original: 1.0 + 2.0 * share, restored: -1.0, size: floor * floor },
    falling: Margin {
      original: -1.0,
      restored: (1.0 + share) / (1.0 - share),
      size: floor * floor,
    },
  }
}

// True means that every exposure meets the guarantee. False means that some may not.
pub fn establish(restored: PackedTable, original: Table, guarantee: Guarantee) -> Bool {
  require restored.size() == original.size()

  margins = Margins.new(original, guarantee)
  rows = restored.rows()
  [margins.rising, margins.falling].all(
    margin => margin.root(original, (i, j) => rows[i][j]) is not none
  )
}

// Returns the lower triangle of the root of the margin's matrix, or none if some exposure's margin
// may be negative. `restored` gives the entries below the diagonal.
pub simd fn Margin.root(
  self,
  original: Table,
  restored: fn(Size, Size) -> F64,
) -> List<List<F64>>? {
  // With n series, rounding here moves a margin by under (n + 1) n / 2 epsilons of the weights
  // (Demmel's bound). This much is held back, which also covers rounding in the weights and
  // entries.
  weights = @original.abs() + @restored.abs() + @size
  reserve = 2.0 * F64(original.size() + 4).powi(2) * F64.epsilon() * weights

  var root = List<List<F64>>()
  for i in 0..original.size() {
    entries = original.row(i)
    var row = List<F64>()
    for j, earlier in root {
      entry = @original * entries[j] + @restored * restored(i, j)
      row.push((entry - math.dot(row, earlier[..j])) / earlier[j])
    }

    left = @original * entries[i] + @restored + @size - reserve - math.dot(row, row)
    if not (left > 0.0) { return none }
    row.push(left.sqrt())
    root.push(row)
  }

  root
}
