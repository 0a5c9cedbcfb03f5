// Requests that no market would make. Each has to be met or refused, and never end in a panic.

import corrpack { Exposure, Guarantee, PackedTable, Table, Tolerance, decode, encode, verify }
import ./worst

type Entry = Int where -4 <= it <= 4
type Row = Int where 0 <= it < 5
type Books = List<List<(Row, F64)>> where it.size <= 4

const names: List<Text> = ["a", "b", "c", "d", "e"]

// Entries are quarters, so many tables are singular or impossible, and have ties.
fn in_quarters(entries: [[Entry; 5]; 5]) -> Table {
  Table.new(names, List.filled_by(5, i => List.filled_by(5, j => {
    if i == j { 1.0 } else { F64(entries[min(i, j)][max(i, j)]) / 4.0 }
  })))
}

test "any request is met or refused" (
  days: [[[Entry; 5]; 5]; 2],
  books: Books,
  risk: F64,
  correlation: F64,
  risk_floor: F64,
) {
  exposures = books.map(book => Exposure {
    name: "any",
    amounts: book.map(((row, amount)) => (names[row], amount)),
  })

  tolerance = Tolerance {
    risk: risk.abs(),
    correlation: correlation.abs(),
    risk_floor: risk_floor.abs(),
  }

  var yesterday = PackedTable.empty()
  for entries in days {
    source = in_quarters(entries)
    encoded = encode(source, exposures, tolerance, yesterday) catch _ { continue }
    yesterday = decode(encoded.bytes, yesterday)
    expect verify(yesterday, source, exposures, tolerance) succeeds
  }
}

test "any guarantee is met or refused" (days: [[[Entry; 5]; 5]; 2], share: F64, floor: F64) {
  guarantee = Guarantee { share: each(share.abs(), 0.05), floor: each(floor.abs(), 1.2) }
  tolerance = Tolerance { risk: 0.0, correlation: 1.0, guarantee }
  var yesterday = PackedTable.empty()
  for entries in days {
    source = in_quarters(entries)
    encoded = encode(source, [], tolerance, yesterday) catch _ { continue }
    yesterday = decode(encoded.bytes, yesterday)
    worst.expect_guarantee(guarantee, yesterday, List.filled_by(5, row => copy source.row(row)))
  }
}
