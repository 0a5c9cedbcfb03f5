// Guarantees large tables, including singular ones, and asks them about unforeseen exposures.

import corrpack { Exposure, Guarantee, PackedTable, Table, Tolerance }
import ../samples/market { Market, with_peg }

const tolerance = Tolerance {
  risk: 0.01,
  correlation: 0.1,
  guarantee: Guarantee { share: 0.05, floor: 0.001 },
}

fn archive(
  source: Table,
  samples: [Exposure],
  others: [Exposure],
  yesterday: PackedTable,
) -> PackedTable {
  restored =
    corrpack.decode(corrpack.encode(source, samples, tolerance, yesterday).bytes, yesterday)
  corrpack.verify(restored, source, samples, tolerance)
  for exposure in others {
    range = restored.risk_range(exposure)
    if not (range.low <= source.risk(exposure) <= range.high) { panic("a range is wrong") }
  }

  restored
}

fn main() {
  for (size, days) in [(200, 3), (1_000, 1)] {
    var market = Market.new(size), yesterday = PackedTable.empty()
    for day in 0..days {
      yesterday = archive(
        market.correlations(),
        market.exposures(12),
        market.exposures(30, 2 + day),
        yesterday,
      )
      market.next_day()
    }
  }

  // This has more series than days, and a peg whose hedge is a sample with no floor.
  short = Market.new(200, 50)
  rows = with_peg(short.rows(), 150, 151)
  peg = Exposure { name: "peg", amounts: [(short.names[150], 1e6), (short.names[151], -1e6)] }
  _ = archive(Table.new(short.names, rows), [peg], short.exposures(30), PackedTable.empty())
}
