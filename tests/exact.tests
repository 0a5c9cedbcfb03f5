// Whether a table of whole numbers is valid, worked out slowly with no rounding at all.

import big { Integer }
import ../decimals { DecimalTable }

pub fn rows_of(rounded: DecimalTable) -> List<List<Int>> {
  List.filled_by(rounded.size(), i => List.filled_by(rounded.size(), j => Int(rounded.entry(i, j))))
}

// Each series is eliminated in turn (Bareiss's method). What's left of its variance mustn't be
// negative, and if nothing is left, it can't be correlated with what's left of any other.
pub fn is_valid(rows: [List<Int>]) -> Bool {
  var left = rows.map(row => row.map(entry => Integer.from_int(entry)))
  var divisor = Integer.from_int(1)
  while left.pop() is some(last) {
    variance = last[left.size]
    if variance.is_zero() and last.all(entry => entry.is_zero()) { continue }
    if variance.sign() <= 0 { return false }

    left = List.filled_by(left.size, i => List.filled_by(left.size, j => {
      scaled = left[i][j].mul(variance).sub(last[i].mul(last[j]))
      scaled.div_rounded(divisor, :down) else panic("the divisor is above 0")
    }))

    divisor = variance
  }

  true
}

expect is_valid([[10, -5, -5], [-5, 10, -5], [-5, -5, 10]])
expect not is_valid([[10, -5, -5], [-5, 10, -6], [-5, -6, 10]])
expect not is_valid([[10, 8, 9], [8, 10, 10], [9, 10, 10]])
