// Archives a few days of a thousand series, which is several times what a finance team follows.

import corrpack { PackedTable, Tolerance }
import ../samples/market { Market }

fn main() {
  var market = Market.new(1_000), yesterday = PackedTable.empty()
  exposures = market.exposures(12)
  tolerance = Tolerance { risk: 0.01, correlation: 0.1 }
  for limit in [25_000, 2_500, 2_500] {
    today = market.correlations()
    bytes = corrpack.encode(today, exposures, tolerance, yesterday).bytes
    if bytes.size > limit { panic("a day took more bytes than it should") }

    yesterday = corrpack.decode(bytes, yesterday)
    corrpack.verify(yesterday, today, exposures, tolerance)
    market.next_day()
  }
}
