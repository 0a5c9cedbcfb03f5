// Exposures, as callers write them and as the arithmetic uses them.

import math
import ./names { Names }
import ./problem { Problem }

// Each amount is what's gained when its series rises by one standard deviation. The series may come
// in any order, and two amounts for the same one are added. `name` is only used in failures.
pub data Exposure { name: Text, amounts: List<(Text, F64)> }

pub type Weight = F64 where -2.0 <= it <= 2.0
pub type Scale = F64 where it > 0.0 and it.is_finite()

pub data Term { row: Size, weight: Weight }

// An exposure's amounts that aren't zero, in the order of a table's rows. They're divided by
// `scale`, which brings the largest near 1, so that its square can't overflow or vanish.
pub data Weights { terms: List<Term>, scale: Scale }

// The sum of the amounts that have this name, in the order that they were given.
pub spec fn total_for(name: Str, amounts: [(Text, F64)]) -> F64 {
  last = amounts.last() else return 0.0
  earlier = total_for(name, amounts[..amounts.size - 1])
  if last.0 == name { earlier + last.1 } else { earlier }
}

// Whether the terms are these amounts, scaled: one for each that isn't zero, on the same row.
pub spec fn Weights.stand_for(self, amounts: [F64]) -> Bool {
  are_scaled = every term in @terms {
    term.row < amounts.size and identical(term.weight, amounts[term.row] / @scale)
  }

  are_in_order = every at in 1..@terms.size { @terms[at - 1].row < @terms[at].row }
  are_complete = every row, amount in amounts {
    (amount != 0.0) == @terms.any(term => term.row == row)
  }

  are_scaled and are_in_order and are_complete
}

pub fn Weights.of(exposure: Exposure, names: Names) -> Weights fails Problem {
  spec totals = names.list.map(name => total_for(name, exposure.amounts))

  // Each amount lands on the row of its own name, and none is lost or counted twice.
  claim if succeeds { result.stand_for(totals) }
  claim succeeds
    == ((every held in exposure.amounts { names.list.has(held.0) })
      and every total in totals { total.is_finite() })

  var amounts = List.filled(names.list.size, 0.0)
  for at, (name, amount) in exposure.amounts {
    invariant every held in exposure.amounts[..at] { names.list.has(held.0) }
    invariant every row, each in names.list {
      identical(amounts[row], total_for(each, exposure.amounts[..at]))
    }

    row = names.row_of(name) else fail :unknown_series(name)
    amounts[row] += amount
  }

  Weights.by_row(amounts, names)
}

pub fn Weights.by_row(amounts: [F64], names: Names) -> Weights fails Problem {
  claim if succeeds { result.stand_for(amounts) }
  claim succeeds == (amounts.size == names.list.size and amounts.all(amount => amount.is_finite()))

  if amounts.size != names.list.size { fail :wrong_size }

  var largest = 0.0
  for row, amount in amounts {
    invariant largest >= 0.0 and largest.is_finite()
    invariant every earlier in amounts[..row] { earlier.abs() <= largest }

    if not amount.is_finite() { fail :bad_amount(names.list[row]) }
    largest = max(largest, amount.abs())
  }

  scale = scale_for(largest)
  var terms = List<Term>()
  for row, amount in amounts {
    invariant Weights { terms, scale }.stand_for(amounts[..row])

    if amount != 0.0 { terms.push(Term { row, weight: amount / scale }) }
  }

  Weights { terms, scale }
}

// Returns the largest power of two that's no larger, since dividing by one doesn't round.
fn scale_for(largest: F64) -> Scale {
  proved require largest >= 0.0 and largest.is_finite()

  claim largest / result <= 2.0

  if largest == 0.0 { return 1.0 }

  // The power always passes this test, but the prover can't follow `frexp` or `ldexp`.
  power = 1.0.ldexp(largest.frexp().1 - 1)
  if 0.0 < power <= largest and largest / power <= 2.0 { power } else { largest }
}

// The square root of the sum of the squared terms.
pub fn Weights.size(self) -> F64 {
  math.sum_of(@terms, term => term.weight * term.weight).sqrt()
}

// Turns the variance of the terms into a risk in the caller's units.
pub fn Weights.risk(self, variance: F64) -> F64 fails Problem {
  claim if succeeds and variance >= 0.0 { result >= 0.0 and result.is_finite() }

  risk = variance.sqrt() * @scale
  if risk == F64.infinity() { fail :risk_overflows }
  risk
}
