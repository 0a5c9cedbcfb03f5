// Decides whether a table of decimals gives any exposure a negative variance.
//
// Cholesky's method settles that in floats, unless the lowest variance is about 0. That's common,
// as a peg's hedge has a variance of exactly 0. Such a table is valid if the series that floats
// couldn't vouch for are exactly combinations of the others, which is a question for whole numbers.

import ./decimals { DecimalTable }
import ./matrix { Matrix }
import ./roots

// Whole numbers are kept as remainders of this prime, or they'd grow to thousands of digits.
const prime = (1 << 61) - 1

type Remainder = Int where 0 <= it < prime

// True means that no variance is negative. False means that one is, or that the lowest is above 0
// but too near it for floats to tell.
pub fn is_valid(rounded: DecimalTable) -> Bool {
  reserve = roots.reserve(rounded.size(), F64(rounded.one()))
  if root(rounded, reserve) is none { return false }

  var lower = Matrix(), independent = List<Size>(), others = List<Size>()
  for row in 0..rounded.size() {
    entries = independent.map(column => F64(rounded.entry(row, column)))
    if roots.add_row(edit lower, entries, F64(rounded.one()) - reserve) {
      independent.push(row)
    } else {
      others.push(row)
    }
  }

  others.is_empty() or are_combinations(rounded, others, independent)
}

// Returns the lower triangle of the table's root, once `lift` steps are added to its diagonal, or
// none if it has no root.
pub fn root(rounded: DecimalTable, lift: F64) -> Matrix? {
  var lower = Matrix()
  for entries in rounded.below {
    floats = entries.map(steps => F64(steps))
    if not roots.add_row(edit lower, floats, F64(rounded.one()) + lift) { return none }
  }

  lower
}

// Whether eliminating the independent series leaves nothing of the others. As with any hash, a
// remainder can be 0 by accident, about once in 10^18 times.
fn are_combinations(rounded: DecimalTable, others: [Size], independent: [Size]) -> Bool {
  order = others + independent
  var left: List<List<Remainder>> = List.filled_by(order.size, i => {
    List.filled_by(i + 1, j => Remainder(rounded.entry(order[i], order[j]).floor_mod(prime)))
  })

  while left.size > others.size and left.pop() is some(pivot) {
    if pivot[left.size] == 0 { return false }
    scale = inverse(pivot[left.size])
    for i, edit entries in left {
      share = times(pivot[i], scale)
      for j, edit entry in entries { entry = (entry - times(share, pivot[j])).floor_mod(prime) }
    }
  }

  left.all(entries => entries.all(entry => entry == 0))
}

// 2^61 leaves a remainder of 1, so the product's high bits can be added to its low ones.
inline fn times(a: Remainder, b: Remainder) -> Remainder {
  product = i128(a) * b
  Int((product >> 61) + (product & prime)) % prime
}

// By Fermat's little theorem, this is the number to the power of prime - 2.
fn inverse(number: Remainder) -> Remainder {
  var power: Remainder = 1
  for bit in reverse 0..61 {
    power = times(power, power)
    if ((prime - 2) >> bit) % 2 == 1 { power = times(power, number) }
  }

  power
}
