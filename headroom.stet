// How much rounding a guarantee leaves room for, in each of a table's vectors.

import math
import ./directions { Directions }
import ./guarantee { Guarantee }
import ./margins { Margin, Margins }
import ./matrix { Matrix }
import ./original { Table }
import ./roots

pub type Headroom {
  original: read Table,
  margins: Margins,

  // For each series, 1 over the least margin of any exposure that holds 1 of it. That's large for a
  // series that the others can hedge closely.
  tightness: List<F64>,
}

// Returns none if the targets can't be shown to meet the guarantee even before they're rounded.
pub fn Headroom.new(original: Table, guarantee: Guarantee, targets: Directions) -> Headroom? {
  margins = try Margins.that_hold(
    original,
    guarantee,
    (i, j) => math.dot(targets.vectors[i], targets.vectors[j]),
  )
  var tightness = List.filled(original.size(), 0.0)
  for margin in [margins.rising, margins.falling] {
    roots.add_inverse_diagonal(edit tightness, try root_for(margin, original, targets))
  }

  Headroom { original, margins, tightness }
}

// The dot products of rounded vectors are exact, so `verify` will find the same.
pub fn Headroom.admits(self, rounded: Directions) -> Bool {
  [@margins.rising, @margins.falling].all(
    margin => root_for(margin, @original, rounded) is not none
  )
}

// Roughly how much of some exposure's margin is used up by one vector's rounding. The error moves
// both the series' own variance and its loadings.
pub fn Headroom.used_by(self, row: Size, rounded: [F64], target: [F64]) -> F64 {
  own = (math.dot(target, target) - math.dot(rounded, rounded)).abs()
  distance_squared = math.sum_of_pairs(rounded, target, (a, b) => (a - b) * (a - b))
  own * @tightness[row] + (distance_squared * @tightness[row] / (2.0 * @margins.share)).sqrt()
}

fn root_for(margin: Margin, original: Table, directions: Directions) -> Matrix? {
  margin.root(original, (i, j) => math.dot(directions.vectors[i], directions.vectors[j]))
}
