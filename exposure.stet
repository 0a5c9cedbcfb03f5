// Exposures, as callers write them and as the arithmetic uses them.

import ./names { Names }
import ./problem { Problem }

// Each amount is what's gained when its series rises by one standard deviation. The series may come
// in any order, and two amounts for the same one are added. `name` is only used in failures.
pub data Exposure { name: Text, amounts: List<(Text, F64)> }

pub data Term { row: Size, weight: F64 }

// An exposure's amounts that aren't zero, in the order of a table's rows. They're divided by
// 2^exponent, which brings the largest near 1, so that its square can't overflow or vanish.
pub data Weights { terms: List<Term>, exponent: Int }

pub fn Weights.of(exposure: Exposure, names: Names) -> Weights fails Problem {
  claim if succeeds {
    every term in result.terms { term.row < names.list.size }
  }

  var amounts = List.filled(names.list.size, 0.0)
  for (name, amount) in exposure.amounts {
    row = names.row_of(name) else fail :unknown_series(name)
    amounts[row] += amount
  }

  Weights.by_row(amounts, names)
}

pub fn Weights.by_row(amounts: [F64], names: Names) -> Weights fails Problem {
  claim if succeeds {
    every term in result.terms { term.row < names.list.size }
  }

  if amounts.size != names.list.size { fail :wrong_size }

  var largest = 0.0
  for row, amount in amounts {
    if not amount.is_finite() { fail :bad_amount(names.list[row]) }
    largest = max(largest, amount.abs())
  }

  (_, exponent) = largest.frexp()
  var terms = List<Term>()
  for row, amount in amounts {
    if amount != 0.0 { terms.push(Term { row, weight: amount.ldexp(-exponent) }) }
  }

  Weights { terms, exponent }
}

// Turns the variance of the terms into a risk in the caller's units.
pub fn Weights.risk(self, variance: F64) -> F64 fails Problem {
  risk = variance.sqrt().ldexp(@exponent)
  if risk == F64.infinity() { fail :risk_overflows }
  risk
}
