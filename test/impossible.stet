// Repairs a table of 200 series that rounding made impossible, and gives up on a hopeless request.

import corrpack { Table, Tolerance }
import ../samples/market { Market }

fn main() {
  market = Market.new(200, 50)
  exposures = market.exposures(12)
  source = Table.new(market.names, market.rows().map(row => row.map(entry => entry.round_to(2))))

  // Adjusting vectors stalls well before this, since the rounding alone moved entries by 0.005.
  tolerance = Tolerance { risk: 0.05, correlation: 0.004 }
  restored = corrpack.decode(corrpack.encode(source, exposures, tolerance).bytes)
  corrpack.verify(restored, source, exposures, tolerance)

  _ = corrpack.encode(source, [], Tolerance {
    risk: 0.05,
    correlation: 0.001,
  }) catch :correlation_missed(_, _) {
    return
  }

  panic("no valid table is that near")
}
