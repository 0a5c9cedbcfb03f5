// Made-up tables that follow a formula, for the tests. Unlike those that are estimated from random
// moves, their rounding errors fall into stripes that add up.

import corrpack { Exposure, PackedTable, Table, Tolerance }

// Each series follows its family by a weight that falls along the family.
pub fn families(count: Size, members: Size, weight_step: F64, between: F64) -> PackedTable {
  weights = List.filled_by(count * members, at => 0.999 - weight_step * F64(at % members))
  rows = List.filled_by(weights.size, i => List.filled_by(weights.size, j => {
    if i == j { return 1.0 }
    weights[i] * weights[j] * if i / members == j / members { 1.0 } else { between }
  }))

  source = Table.new(List.filled_by(rows.size, row => "s{row}"), rows)
  corrpack.encode(source, [], Tolerance { risk: 0.0, correlation: 1e-6 }).restored
}

// Returns the rows of forward curves, in which a correlation falls by one factor with each month.
pub fn curves(count: Size, months: Size, per_month: F64, between: F64 = 0.8) -> List<List<F64>> {
  List.filled_by(count * months, i => List.filled_by(count * months, j => {
    within = per_month.powi((i % months - j % months).abs())
    if i / months == j / months { within } else { between * within }
  }))
}

pub fn spreads_and_butterflies(count: Size, months: Size) -> List<Exposure> {
  series = List.filled_by(count * months, row => row)
  spreads = series
    .filter(i => i % months < months - 1)
    .map(i => Exposure { name: "spread", amounts: [("s{i}", 1e6), ("s{i + 1}", -1e6)] })

  spreads + series.filter(i => i % months < months - 2).map(i => Exposure {
    name: "butterfly",
    amounts: [("s{i}", 5e5), ("s{i + 1}", -1e6), ("s{i + 2}", 5e5)],
  })
}
