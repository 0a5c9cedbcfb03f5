// Both kinds of `risk`, against a plain sum over the written-out table.

import corrpack { Exposure, Tolerance, encode }
import ./plain
import ../samples/market { Market }

type Row = Int where 0 <= it < 5

// The series come in any order, some of them twice and some not at all.
test "a risk is the standard deviation of the amounts, by their names" (
  held: List<(Row, i16)>,
  seed: u8,
) {
  market = Market.new(5, 20, seed)
  amounts = held.map(((row, amount)) => (market.names[row], F64(amount)))
  exposure = Exposure { name: "any", amounts }
  source = market.correlations()
  before = plain.variance(market.names, market.rows(), exposure).sqrt()
  expect source.risk(exposure).is_near(before, 1e-12 * before)

  restored = encode(source, [], Tolerance { risk: 0.0, correlation: 0.1 }).restored
  after = plain.variance(market.names, restored.rows(), exposure).sqrt()
  expect restored.risk(exposure).is_near(after, 1e-12 * after)

  var by_row = List.filled(5, 0.0)
  for (row, amount) in held { by_row[row] += F64(amount) }
  expect restored.risk_by_row(by_row) == restored.risk(exposure)
}
