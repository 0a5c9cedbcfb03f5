// Establishes a guarantee for every exposure at once.
//
// Take an exposure of size z, whose variance is a in the original and b in the restored table. It
// meets a guarantee with share s and floor f if neither of these margins is negative:
//
//   (1 + 2s) a - b + f² z²              so its risk hasn't risen too far
//   b (1 + s) / (1 - s) - a + f² z²     so it hasn't fallen too far
//
// That's a little cautious, by about s² of a variance. In return, each margin is the variance that
// some matrix gives the exposure. If Cholesky's method finds that matrix's root, the margin is a
// sum of squares, whatever the amounts are.

part margins_proofs

import math
import ./guarantee { Guarantee }
import ./matrix { Matrix }
import ./original { Table }
import ./packed { PackedTable }
import ./roots

// Nearer to 1, the restored table's weight would magnify rounding until it swamped the floor.
const largest_share = 0.9

// Any smaller share also establishes the guarantee. Where the original gives negative variances, it
// leaves a wider rising margin, so these parts of the share are tried in turn.
const rising_parts = [1.0, 0.25, 0.0625, 0.0]

// The weights of an exposure's two variances, and of its squared size.
pub data Margin { original: F64, restored: F64, size: F64 }

pub data Margins { share: F64, rising: Margin, falling: Margin }

// True means that every exposure meets the guarantee. False means that some may not.
pub fn establish(restored: PackedTable, original: Table, guarantee: Guarantee) -> Bool {
  require restored.size() == original.size()

  rows = restored.rows()
  Margins.that_hold(original, guarantee, (i, j) => rows[i][j]) is not none
}

// False means that no restored table would do, as the original gives some exposure too little
// variance for its rising margin to be above 0.
pub fn could_establish(original: Table, guarantee: Guarantee) -> Bool {
  floor = useful_floor(original, guarantee)
  Margin { original: 1.0, restored: 0.0, size: floor * floor }.root(original, (_, _) => 0.0)
    is not none
}

// No risk can move by more than this floor allows, and a larger one's square could overflow.
fn useful_floor(original: Table, guarantee: Guarantee) -> F64 {
  min(guarantee.floor, F64(original.size() + 1))
}

// Returns margins that are never negative, and so establish the guarantee, or none if it finds
// none. `restored` gives the entries below the diagonal.
pub fn Margins.that_hold(
  original: Table,
  guarantee: Guarantee,
  restored: fn(Size, Size) -> F64,
) -> Margins? {
  // No exposure of size 1 has more variance than this (Gershgorin's theorem).
  var most_variance = 1.0
  for row in 0..original.size() {
    most_variance = max(most_variance, math.sum_of(original.row(row), entry => entry.abs()))
  }

  // A high floor lets even the largest risk move by more than the share.
  floor = useful_floor(original, guarantee)
  share = min(max(guarantee.share, floor / most_variance.sqrt()), largest_share)
  falling = Margin { original: -1.0, restored: (1.0 + share) / (1.0 - share), size: floor * floor }
  _ = try falling.root(original, restored)
  for part in rising_parts {
    rising = Margin { original: 1.0 + 2.0 * part * share, restored: -1.0, size: floor * floor }
    if rising.root(original, restored) is not none { return Margins { share, rising, falling } }
  }

  none
}

// Returns the lower triangle of the root of the margin's matrix, or none if some exposure's margin
// may be negative. `restored` gives the entries below the diagonal.
pub simd fn Margin.root(self, original: Table, restored: fn(Size, Size) -> F64) -> Matrix? {
  // The reserve is wide enough to cover rounding in the weights too.
  reserve = roots.reserve(original.size(), @original.abs() + @restored.abs() + @size)

  var root = Matrix()
  for i in 0..original.size() {
    given = original.row(i)
    entries = List.filled_by(i, j => @original * given[j] + @restored * restored(i, j))
    variance = @original * given[i] + @restored + @size - reserve
    if not roots.add_row(edit root, entries, variance) { return none }
  }

  root
}
