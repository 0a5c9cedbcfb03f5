// Writes large tables as text. slow/mended.stet has one of 1,000 series that has to be mended.

import corrpack { Exposure, Table, Tolerance }
import ../samples/market { Market, with_peg }
import ../samples/spreadsheet { check }

fn main() {
  market = Market.new(1_000)
  tolerance = Tolerance { risk: 0.01, correlation: 0.1 }
  plain = corrpack.encode(market.correlations(), [], tolerance).restored
  check(plain, 9, 5.001e-10)

  // The last series is pegged to the first. Its hedge has no variance, which is no reason to mend.
  rows = with_peg(plain.rows(), 0, 999)
  peg = Exposure { name: "peg", amounts: [(market.names[0], 1e6), (market.names[999], -1e6)] }
  check(corrpack.encode(Table.new(market.names, rows), [peg], tolerance).restored, 4, 5.001e-5)

  // This has more series than days, so it's full of perfect hedges and has to be mended.
  fine = Tolerance { risk: 0.01, correlation: 1e-6 }
  check(corrpack.encode(Market.new(200, 50).correlations(), [], fine).restored, 2, 0.03)
}
