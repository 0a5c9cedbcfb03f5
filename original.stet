// A correlation table as the caller has it, before it's packed.

import math
import ./exposure { Exposure, Weights }
import ./names { Names, are_distinct }
import ./problem { Problem }

// Programs that estimate correlations leave rounding errors, such as 0.9999999999999998 on the
// diagonal. This allows for those, even from single precision.
const rounding_slack = 1e-6

// A risk of at most this share of the amounts, ignoring their signs, is only the noise of floats.
const noise = 1e-7

// Each entry is the mean of the two that were given for its pair of series, which changes no risk.
// It may imply negative variances, as a table whose entries were rounded separately often does.
pub type Table { internal readonly series: Names, entries: List<F64> }
  where entries.size == series.list.size * series.list.size

pub fn Table.new(names: [Text], rows: [List<F64>]) -> Table fails Problem {
  claim succeeds == (are_distinct(names) and are_correlations(rows, names.size))
  claim if succeeds { result.names() == names }

  // Each entry lands in the row and the column of its own two names.
  claim if succeeds {
    every i in 0..names.size {
      every j in 0..names.size { identical(result.row(i)[j], (rows[i][j] + rows[j][i]) / 2.0) }
    }
  }

  series = Names.new(names)
  if rows.size != names.size or rows.any(row => row.size != names.size) { fail :wrong_size }

  var entries = List<F64>()
  for i, row in rows {
    invariant entries.size == i * names.size
    invariant every a in 0..i {
      every b in 0..names.size { is_correlation(rows, a, b) }
    }

    invariant every a in 0..i {
      every b in 0..names.size {
        identical(entries[a * names.size + b], (rows[a][b] + rows[b][a]) / 2.0)
      }
    }

    for j, entry in row {
      invariant entries.size == i * names.size + j
      invariant every b in 0..j { is_correlation(rows, i, b) }
      invariant every a in 0..i {
        every b in 0..names.size {
          identical(entries[a * names.size + b], (rows[a][b] + rows[b][a]) / 2.0)
        }
      }

      invariant every b in 0..j {
        identical(entries[i * names.size + b], (rows[i][b] + rows[b][i]) / 2.0)
      }

      excess = if i == j { (entry - 1.0).abs() } else { entry.abs() - 1.0 }
      if entry.is_nan() or excess > rounding_slack { fail :bad_correlation(names[i], names[j]) }
      if j < i and (entry - rows[j][i]).abs() > rounding_slack {
        fail :not_symmetric(names[j], names[i])
      }

      entries.push((entry + rows[j][i]) / 2.0)
    }
  }

  Table { series, entries }
}

// Whether the rows are a square table of correlations, but for errors of 1e-6.
spec fn are_correlations(rows: [List<F64>], size: Int) -> Bool {
  rows.size == size and (every row in rows { row.size == size }) and every i in 0..size {
    every j in 0..size { is_correlation(rows, i, j) }
  }
}

spec fn is_correlation(rows: [List<F64>], i: Int, j: Int) -> Bool {
  require 0 <= i < rows.size, 0 <= j < rows.size, j < rows[i].size, i < rows[j].size

  entry = rows[i][j]
  if i == j { return (entry - 1.0).abs() <= 1e-6 }
  entry.abs() - 1.0 <= 1e-6 and (j > i or (entry - rows[j][i]).abs() <= 1e-6)
}

pub fn Table.names(self) -> [Text] { @series.list }

pub fn Table.size(self) -> Size { @series.list.size }

pub fn Table.row(self, row: Size) -> [F64] {
  require row < @size()

  @entries.chunk(row, @size())
}

// Returns the standard deviation of the exposure's gain, or 0 if that's only noise.
pub fn Table.risk(self, exposure: Exposure) -> F64 fails Problem {
  weights = Weights.of(exposure, @series)
  weights.risk(@variance_of(weights) else fail :negative_variance(exposure.name))
}

// Returns none if the variance is negative, and 0 if it's only noise. The sums are exact, since a
// good hedge's variance is a small difference of large terms.
internal fn Table.variance_of(self, weights: Weights) -> F64? {
  amounts = weights.terms.map(term => term.weight)
  var entries = List.filled(amounts.size, 0.0), total = math.ExactSum.new()
  for term in weights.terms {
    row = @row(term.row)
    for at, other in weights.terms { entries[at] = row[other.row] }
    total.add_product(term.weight, math.exact_dot(entries, amounts))
  }

  // Rounding in the entries can leave a perfect hedge's variance on either side of 0.
  variance = total.value()
  gross = math.sum_of(amounts, amount => amount.abs())
  if variance < -rounding_slack * gross * gross { return none }
  if is_noise(variance, gross) { 0.0 } else { variance }
}

fn is_noise(variance: F64, gross: F64) -> Bool { variance <= (noise * gross) * (noise * gross) }

// Whether equal amounts of two series can hedge each other perfectly.
internal fn Table.are_pegged(self, a: Size, b: Size) -> Bool {
  between = @row(a)[b].abs()
  is_noise((@row(a)[a] - between) + (@row(b)[b] - between), 2.0)
}
