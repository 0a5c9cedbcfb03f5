// Rounds a table a column at a time, and makes up for each column's errors in the later ones.
//
// When entries are rounded separately, their errors can add up in some hedge, to half a step for
// each series. This follows Cholesky's method, and rounds each entry so that what's left between
// the later series is as it was meant to be. Then the errors only use up the series' own variation,
// by about the square root of their number. All variances are in steps.

import math
import ./decimals { DecimalTable, Places, steps_in_one }

// `wanted` gives the entries below the diagonal. Returns none if some series runs out of variation.
pub simd fn rounded(size: Size, places: Places, wanted: fn(Size, Size) -> F64) -> DecimalTable? {
  claim if result is some(found) { found.size() == size and found.places == places }

  var written = DecimalTable.new(size, places, (_, _) => 0)

  // Each series has loadings that give what's wanted so far, and others for what was written.
  var meant = List.filled(size, List<F64>()), given = List.filled(size, List<F64>())
  var unexplained = List.filled(size, F64(steps_in_one(places)))

  // The series with the most left goes next, since one with less would magnify the errors.
  var waiting = List.filled_by(size, row => Size(row))
  while waiting.find_max_by(row => unexplained[row]) is some(at) {
    pivot = waiting.remove(at)
    deviation = unexplained[pivot].sqrt()
    for row in waiting {
      (i, j) = (max(row, pivot), min(row, pivot))
      left = wanted(i, j) - math.dot(meant[row], meant[pivot])
      explained = math.dot(given[row], given[pivot])
      entry = (explained + left).round()
      loading = (entry - explained) / deviation
      unexplained[row] -= loading * loading
      if not (unexplained[row] > 0.0) { return none }

      meant[row].push(left / deviation)
      given[row].push(loading)
      written.set(i, j, entry.to_int() else panic("it's finite"))
    }
  }

  written
}
