// Writes tables of a thousand series as text, including one that has to be mended.

import corrpack { Exposure, PackedTable, Table, Tolerance }
import csv
import math
import ../samples/market { Market }

// Reads the text back, and checks its names, its footnote and that no variance is negative.
fn check(restored: PackedTable, decimals: Int, largest_footnote: F64) {
  written = corrpack.to_csv(restored, decimals)
  if written.footnote > largest_footnote { panic("the entries moved further than they should") }

  lines = csv.rows(written.text, ',')
  if lines[0][1..] != restored.names() { panic("the columns have the wrong names") }

  // By Cholesky's method, with just enough added to the diagonal for a peg to pass.
  var root = List<List<F64>>()
  for i, correlations in restored.rows() {
    if lines[i + 1][0] != restored.names()[i] { panic("a row has the wrong name") }
    entries = lines[i + 1][1..].map(cell => cell.to_float() else panic("it isn't a number"))
    for j, correlation in correlations {
      if (entries[j] - correlation).abs() > written.footnote { panic("the footnote is too small") }
    }

    var row = List<F64>()
    for j, earlier in root {
      row.push((entries[j] - math.dot(row, earlier[..j])) / earlier[j])
    }

    left = entries[i] + 1e-10 - math.dot(row, row)
    if not (left > 0.0) { panic("some variance is negative") }
    row.push(left.sqrt())
    root.push(row)
  }
}

fn main() {
  market = Market.new(1_000)
  tolerance = Tolerance { risk: 0.01, correlation: 0.1 }
  plain = corrpack.encode(market.correlations(), [], tolerance).restored
  check(plain, 9, 5.001e-10)

  // With this many series, the errors of rounding to two decimals add up to an impossible table.
  // Shrinking alone would move some entries by 0.045.
  check(plain, 2, 0.025)

  // The last series is pegged to the first. Its hedge has no variance, which is no reason to mend.
  var rows = plain.rows()
  for edit row in rows { row[999] = row[0] }
  rows[999] = copy rows[0]
  peg = Exposure { name: "peg", amounts: [(market.names[0], 1e6), (market.names[999], -1e6)] }
  check(corrpack.encode(Table.new(market.names, rows), [peg], tolerance).restored, 4, 5.001e-5)
}
