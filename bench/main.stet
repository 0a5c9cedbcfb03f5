// Measures sizes and times on made-up markets of several sizes.

import corrpack { Guarantee, Tolerance }
import ../samples/market { Market }

const later_days = 10
const queries = 200

fn measure(size: Size, tolerance: Tolerance) {
  var market = Market.new(size)
  exposures = market.exposures(60)
  source = market.correlations()

  var start = Clock.monotonic()
  first = corrpack.encode(source, exposures, tolerance)
  encoding = Clock.monotonic() - start

  start = Clock.monotonic()
  var yesterday = corrpack.decode(first.bytes)
  decoding = Clock.monotonic() - start

  amounts = List.filled_by(size, row => F64(row).sin())
  var total_risk = 0.0
  start = Clock.monotonic()
  for _ in 0..queries { total_risk += yesterday.risk_by_row(amounts) }
  querying = (Clock.monotonic() - start) / queries

  var later_bytes = 0, later_encoding = 0s
  for _ in 0..later_days {
    market.next_day()
    today = market.correlations()
    start = Clock.monotonic()
    encoded = corrpack.encode(today, exposures, tolerance, yesterday)
    later_encoding += Clock.monotonic() - start
    later_bytes += encoded.bytes.size
    yesterday = encoded.restored
  }

  Console.print("{size} series, risk {tolerance.risk}, correlation {tolerance.correlation}")
  if tolerance.guarantee is some(guarantee) {
    Console.print("  guarantee  share {guarantee.share}, floor {guarantee.floor}")
  }

  Console.print("  as floats  {8 * size * (size - 1) / 2} bytes, for half of the table")
  Console.print(
    "  first day  {first.bytes.size} bytes in {encoding}, {first.restored.factor_count()} factors"
  )
  Console.print("  later days {later_bytes / later_days} bytes in {later_encoding / later_days}")
  Console.print("  decoding   {decoding}")
  Console.print("  one risk   {querying}, giving {(total_risk / queries).to_fixed(2)}")
}

fn main() {
  for size in [60, 200, 1_000] {
    measure(size, Tolerance { risk: 0.01, correlation: 0.1 })
    measure(size, Tolerance { risk: 0.001, correlation: 0.02 })
    guarantee = Guarantee { share: 0.05, floor: 0.001 }
    measure(size, Tolerance { risk: 0.01, correlation: 0.1, guarantee })
  }
}
