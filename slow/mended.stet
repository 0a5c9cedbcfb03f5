// Writes a thousand series as text that has to be mended. The gate doesn't run this, as it takes
// over a minute unless it's optimized.

import corrpack { Tolerance }
import ../samples/market { Market }
import ../samples/spreadsheet { check }

fn main() {
  tolerance = Tolerance { risk: 0.01, correlation: 0.1 }
  plain = corrpack.encode(Market.new(1_000).correlations(), [], tolerance).restored

  // With this many series, the errors of rounding to two decimals add up to an impossible table.
  // Shrinking alone would move some entries by 0.045.
  check(plain, 2, 0.025)
}
