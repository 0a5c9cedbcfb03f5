// An impossible table may be refused a guarantee, but not merely for being impossible.

import corrpack { Guarantee, Table, Tolerance, encode }
import random
import ./requests { spread }
import ./tables { names_for, table_of }
import ./trips { expect_success, round_trip }
import ../samples/market { Market }

fn with_floor(floor: F64, share: F64 = 0.05, correlation: F64 = 0.1) -> Tolerance {
  Tolerance { risk: 0.01, correlation, guarantee: Guarantee { share, floor } }
}

// Some exposure has a risk of 0 here, and of at least 0.14 of its size in any valid table.
test "three series that are too opposed need a floor, whatever the share" {
  rows = table_of(3, (_, _) => -0.51)
  share = each(0.05, 0.001, 0.99)
  expect_success(rows, [], with_floor(each(0.3, 0.145), share))

  source = Table.new(names_for(3), rows)
  expect encode(source, [], with_floor(0.1, share)) fails :guarantee_missed
  expect encode(source, [], with_floor(0.3, share, 0.005)) fails :correlation_missed(_, _)
}

// Rounding moves each entry by up to 0.005, so it moves a variance by under 0.04 of the squared
// size.
test "a singular table whose entries were rounded is guaranteed, with a floor to cover that" (
  seed: u8,
) {
  market = Market.new(8, 4, seed)
  rows = market.rows().map(row => row.map(entry => entry.round_to(2)))
  _ = round_trip(market.names, rows, [], with_floor(0.2, 0.05, each(0.1, 0.006)))
}

test "a table that needs a whole repair can be guaranteed" {
  rows: List<List<F64>> = [[1.0, 0.9999, 0.4], [0.9999, 1.0, 0.0], [0.4, 0.0, 1.0]]
  expect_success(rows, [spread("s0", "s1")], with_floor(0.7, 0.05, 0.23))
}

// A diagonal that's off by 1e-6 takes up all of a floor of 0.001, unless the rest follows it.
test "a singular table whose diagonal is a little off 1 takes the finest guarantee" (seed: u8) {
  var rng = random.new(seed)
  market = Market.new(6, 3, seed)
  scales = List.filled_by(6, _ => (1.0 + 0.9999e-6.copysign(rng.normal())).sqrt())
  valid = market.rows()
  rows = List.filled_by(6, i => List.filled_by(6, j => valid[i][j] * (scales[i] * scales[j])))
  _ = round_trip(market.names, rows, [], with_floor(0.001, 0.001))
}
