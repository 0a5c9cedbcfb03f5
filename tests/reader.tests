// Reads a table's text back as a spreadsheet would, using only another package's reader.

import corrpack { PackedTable, to_csv }
import csv
import ./exact

// Holds the text to every rule but nearness.
pub fn expect_promises(restored: PackedTable, decimals: Int) {
  written = to_csv(restored, decimals)
  lines = csv.rows(written.text, ',')
  expect lines.size == restored.size() + 1 and written.text.ends_with("\n")
  expect lines[0][0] == "series" and lines[0][1..] == restored.names()

  var steps = List<List<Int>>(), most = 0.0
  for row, line in lines[1..] {
    expect line.size == lines.size and line[0] == restored.names()[row]
    expect line[row + 1] == "1.{"0".repeat(decimals)}"
    for column, cell in line[1..] {
      expect cell == lines[column + 1][row + 1]
      entry = cell.to_float() else panic("it isn't a number")
      expect cell == "{if entry < 0.0 { "-" } else { "" }}{entry.abs().to_fixed(decimals)}"

      correlation = restored.correlation(line[0], lines[0][column + 1]) else panic("no such series")
      most = max(most, (entry - correlation).abs())
    }

    steps.push(line[1..].map(cell => cell.replace(".", "").to_int() else panic("it's a number")))
  }

  expect most <= written.footnote <= most + 3e-16
  expect exact.is_valid(steps)
}
