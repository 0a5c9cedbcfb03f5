// Archives three days of a small table, and then reads them back.

import corrpack { Exposure, PackedTable, Table, Tolerance }

const names: List<Text> = ["capesize", "panamax", "brent", "bunker", "euro", "krone"]

fn correlations(brent_with_bunker: F64) -> Table {
  Table.new(names, [
    [1.00, 0.81, 0.32, 0.35, 0.12, 0.21],
    [0.81, 1.00, 0.29, 0.33, 0.10, 0.19],
    [0.32, 0.29, 1.00, brent_with_bunker, 0.24, 0.52],
    [0.35, 0.33, brent_with_bunker, 1.00, 0.22, 0.48],
    [0.12, 0.10, 0.24, 0.22, 1.00, 0.71],
    [0.21, 0.19, 0.52, 0.48, 0.71, 1.00],
  ])
}

fn main() {
  // Each amount is the gain, in dollars, when its series rises by one standard deviation.
  fuel_hedge = Exposure {
    name: "fuel hedge",
    amounts: [("bunker", -400_000.0), ("brent", 380_000.0)],
  }

  fleet = Exposure {
    name: "fleet",
    amounts: [
      ("capesize", 900_000.0),
      ("panamax", 500_000.0),
      ("bunker", -400_000.0),
      ("krone", -80_000.0),
    ],
  }

  exposures = [fuel_hedge, fleet]
  tolerance = Tolerance { risk: 0.005, correlation: 0.05 }
  days = [correlations(0.94), correlations(0.9398), correlations(0.91)]

  var archive = List<List<u8>>(), yesterday = PackedTable.empty()
  for today in days {
    encoded = corrpack.encode(today, exposures, tolerance, yesterday)
    archive.push(encoded.bytes)
    yesterday = encoded.restored
  }

  // A day may build on the one before, so they're read in order.
  var restored = PackedTable.empty()
  for day, bytes in archive {
    restored = corrpack.decode(bytes, restored)
    Console.print("Day {day + 1}: {bytes.size} bytes, {restored.factor_count()} factors")
    for exposure in exposures {
      before = days[day].risk(exposure).to_fixed(0)
      Console.print(
        "  {exposure.name}: risk {before}, restored as {restored.risk(exposure).to_fixed(0)}"
      )
    }
  }
}
