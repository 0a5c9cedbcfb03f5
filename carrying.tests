import random
import ./tests/exact
import ./tests/tables { with_hedges }

type Series = Int where 1 <= it <= 24

test "with some variation of their own, series are rounded to a valid table near what's wanted" (
  size: Series,
  seed: u16,
) {
  var rng = random.new(seed)
  restored = with_hedges(size, 3, each(1.0, 0.01), edit rng)
  scale = 1_000.0 - 2.0 * F64(size).sqrt()
  found = rounded(size, 3, (i, j) => scale * restored.entry(i, j)) else panic("there's room")
  expect exact.is_valid(exact.rows_of(found))
  for i, entries in found.below {
    for j, entry in entries {
      expect (F64(entry) - scale * restored.entry(i, j)).abs() <= F64(size).sqrt()
    }
  }
}

// Rounding -0.026 to -0.03 in every entry gives one of everything a negative variance.
test "errors that all go the same way are made up for" {
  expect not exact.is_valid(exact.rows_of(DecimalTable.new(36, 2, (_, _) => -3)))
  found = rounded(36, 2, (_, _) => -2.6) else panic("there's room")
  expect exact.is_valid(exact.rows_of(found))
}

test "an impossible table is refused" { expect rounded(3, 2, (_, _) => -60.0) is none }
