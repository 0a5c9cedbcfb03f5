// Made-up tables that follow a formula, for the tests. Unlike those that are estimated from random
// moves, their rounding errors fall into stripes that add up.

import corrpack { PackedTable, Table, Tolerance }

// Each series follows its family by a weight that falls along the family.
pub fn families(count: Size, members: Size, weight_step: F64, between: F64) -> PackedTable {
  weights = List.filled_by(count * members, at => 0.999 - weight_step * F64(at % members))
  rows = List.filled_by(weights.size, i => List.filled_by(weights.size, j => {
    if i == j { return 1.0 }
    weights[i] * weights[j] * if i / members == j / members { 1.0 } else { between }
  }))

  source = Table.new(List.filled_by(rows.size, row => "s{row}"), rows)
  corrpack.encode(source, [], Tolerance { risk: 0.0, correlation: 1e-6 }).restored
}
