// `verify` may be cautious about a guarantee, but may never pass a table that breaks it.

import corrpack { Guarantee, PackedTable, Table, Tolerance, encode, verify }
import random
import ./tables { names_for, table_of }
import ./worst
import ../samples/market { Market }

fn packed(rows: [List<F64>]) -> PackedTable {
  encode(Table.new(names_for(rows.size), rows), [], Tolerance {
    risk: 0.0,
    correlation: 1e-7,
  }).restored
}

fn passes(restored: PackedTable, rows: [List<F64>], guarantee: Guarantee) -> Bool {
  tolerance = Tolerance { risk: 0.0, correlation: 3.0, guarantee }
  verify(restored, Table.new(restored.names(), rows), [], tolerance) catch :guarantee_missed {
    return false
  }

  true
}

fn pair(correlation: F64) -> List<List<F64>> { table_of(2, (_, _) => correlation) }

// For a size of 1, the spread's risk is the square root of 1 less the correlation.
test "a spread's risk may rise or fall by about the share, and no more" {
  restored = packed(pair(0.99))
  guarantee = Guarantee { share: 0.05, floor: each(0.0, 0.001) }
  (ratio, is_within) = each((0.949, false), (0.952, true), (1.048, true), (1.051, false))
  expect passes(restored, pair(1.0 - 0.01 / (ratio * ratio)), guarantee) == is_within
}

test "a risk may rise from 0 or fall to 0 by the floor, and no more" {
  (before, after) = each((1.0, 0.9999), (0.9999, 1.0))
  expect passes(packed(pair(after)), pair(before), Guarantee { share: 0.05, floor: 0.0101 })
  expect not passes(packed(pair(after)), pair(before), Guarantee { share: 0.05, floor: 0.0099 })
}

test "with no floor, a risk can't fall to 0 from the least that a float can give it" {
  expect packed(pair(1.0)).entry(0, 1) == 1.0
  guarantee = Guarantee { share: each(0.05, 0.5, 0.9), floor: 0.0 }
  expect not passes(packed(pair(1.0)), pair(0.9999999999999999), guarantee)
}

test "an original's diagonal counts, even if it's only just off 1" {
  rows: List<List<F64>> = [[1.0000009, 1.0], [1.0, 1.0000009]]
  expect passes(packed(pair(1.0)), rows, Guarantee { share: 0.05, floor: 0.001 })
  expect not passes(packed(pair(1.0)), rows, Guarantee { share: 0.05, floor: 0.0009 })
}

test "a table meets even the most extreme guarantees against itself" {
  restored = packed(Market.new(each(0, 1, 8), 3).rows())
  guarantee = Guarantee {
    share: each(1e-300, 1.0.nextafter(0.0)),
    floor: each(0.001, F64.max_value()),
  }

  expect passes(restored, restored.rows(), guarantee)
}

type Series = Int where 2 <= it <= 6

// The original is the restored table with noise, which often makes it impossible. This finds the
// most noise that passes, since a slip in the check would show there first.
test "a table that only just passes meets the guarantee" (size: Series, seed: u16) {
  var rng = random.new(seed)
  restored = packed(Market.new(size, rng.between(1, 2 * size), seed).rows())
  guarantee = Guarantee {
    share: 0.1.pow(0.001 + 3.0 * rng.float()),
    floor: 0.1.pow(3.0 * rng.float()),
  }

  noise = List.filled_by(size * size, _ => rng.normal())

  var passing = restored.rows(), low = 0.0, high = 2.0
  expect passes(restored, passing, guarantee)
  for _ in 0..30 {
    middle = (low + high) / 2.0
    rows = table_of(size, (i, j) => {
      (restored.entry(i, j) + middle * (noise[i * size + j] + noise[j * size + i])).clamp(-1.0, 1.0)
    })

    if passes(restored, rows, guarantee) { (passing, low) = (rows, middle) } else { high = middle }
  }

  expect worst.use_of(guarantee, restored, passing) <= 1.0
}

test "the hunt for the worst exposure finds one that's hidden among many" {
  rows = table_of(6, (_, _) => -0.19)
  restored = packed(table_of(6, (_, _) => -0.18))

  // No correlation has moved much, but the variance of one of everything has doubled.
  guarantee = Guarantee { share: 0.4, floor: 0.0 }
  expect worst.use_of(guarantee, restored, rows).is_near((2.0.sqrt() - 1.0) / 0.4, 1e-4)
  expect not passes(restored, rows, guarantee)
}

test "a share or a floor that's out of range is a bad tolerance" {
  guarantee = each(
    Guarantee { share: each(0.0, 1.0, -0.1, F64.nan()), floor: 0.001 },
    Guarantee { share: 0.05, floor: each(-1.0, F64.infinity(), F64.nan()) },
  )
  source = Table.new(names_for(2), pair(0.5))
  tolerance = Tolerance { risk: 0.01, correlation: 0.1, guarantee }
  expect verify(packed(pair(0.5)), source, [], tolerance) fails :bad_tolerance
  expect encode(source, [], tolerance) fails :bad_tolerance
}
