// Stands in for a spreadsheet, in the scripts that write large tables as text.

import corrpack { PackedTable }
import csv
import math

// Reads the text back, and checks its names, its footnote and that no variance is negative.
pub fn check(restored: PackedTable, decimals: Int, largest_footnote: F64) {
  written = corrpack.to_csv(restored, decimals)
  if written.footnote > largest_footnote { panic("the entries moved further than they should") }

  lines = csv.rows(written.text, ',')
  if lines[0][1..] != restored.names() { panic("the columns have the wrong names") }

  // By Cholesky's method, with just enough added to the diagonal for a peg to pass.
  var root = List<List<F64>>()
  for i, correlations in restored.rows() {
    if lines[i + 1][0] != restored.names()[i] { panic("a row has the wrong name") }
    entries = lines[i + 1][1..].map(cell => cell.to_float() else panic("it isn't a number"))
    for j, correlation in correlations {
      if (entries[j] - correlation).abs() > written.footnote { panic("the footnote is too small") }
    }

    var row = List<F64>()
    for j, earlier in root {
      row.push((entries[j] - math.dot(row, earlier[..j])) / earlier[j])
    }

    left = entries[i] + 1e-10 - math.dot(row, row)
    if not (left > 0.0) { panic("some variance is negative") }
    row.push(left.sqrt())
    root.push(row)
  }
}
