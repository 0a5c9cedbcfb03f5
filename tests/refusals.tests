// A refusal has to name what's in the way, since that's what the caller will change.

import corrpack { Exposure, Table, Tolerance, encode }
import ./room { names_for, spread, table_of }

test "a correlation that can't be kept isn't blamed on an exposure" {
  opposed = Table.new(names_for(3), table_of(3, (_, _) => -1.0))
  expect encode(opposed, [spread(1, 2)], Tolerance { risk: 0.2, correlation: 0.6 }) succeeds

  too_tight = Tolerance { risk: 0.2, correlation: 0.4 }
  expect encode(opposed, [spread(1, 2)], too_tight) fails :correlation_missed(_, _)
}

test "a peg's hedge that has no floor isn't blamed on anything else" {
  source = Table.new(names_for(4), table_of(4, (i, j) => if i + j == 1 { 1.0 } else { -1.0 }))
  tolerance = Tolerance { risk: 0.2, correlation: 0.6 }
  expect encode(source, [spread(2, 3)], tolerance) succeeds

  peg = Exposure { ..spread(0, 1), name: "peg" }
  exposures: List<Exposure> = each([peg], [spread(2, 3), peg], [peg, spread(2, 3)])
  expect encode(source, exposures, tolerance) fails :risk_missed("peg")
}
