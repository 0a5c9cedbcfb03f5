import random
import ./samples/market { Market }
import ./tests/exact
import ./tests/tables { names_for, restore, table_of, with_hedges }

fn is_exactly_valid(rounded: DecimalTable) -> Bool { exact.is_valid(exact.rows_of(rounded)) }

type Series = Int where 2 <= it <= 12
type Factors = Int where 1 <= it <= 6

test "the table is valid, and is the nearest decimals whenever those are" (
  size: Series,
  factors: Factors,
  places: Places,
  seed: u16,
) {
  var rng = random.new(seed)
  restored = with_hedges(size, factors, each(1.0, 0.01), edit rng)
  nearest = DecimalTable.nearest(restored, places)
  found = valid_near(restored, places)
  expect is_exactly_valid(found)
  expect (found == nearest) == is_exactly_valid(nearest)

  // A loss of half a step for each other series is always enough, and may be passed by a quarter.
  expect found.distance_from(restored) * F64(nearest.one()) <= 1.25 * F64(size - 1) / 2.0 + 0.5
}

// The first two would round to a peg that disagrees with itself about the third.
test "one entry is moved when that's enough, and the rest are left alone" {
  first_three = [[1.0, 0.996, 0.9], [0.996, 1.0, 0.86], [0.9, 0.86, 1.0]]
  rows = table_of(30, (i, j) => {
    if max(i, j) < 3 { first_three[i][j] } else if min(i, j) < 3 { 0.0 } else { 0.7051 }
  })

  restored = restore(names_for(30), rows)
  var expected = DecimalTable.nearest(restored, 2)
  expect not is_exactly_valid(expected)
  expected.set(1, 0, 99)
  expect valid_near(restored, 2) == expected
}

test "three series come within a twentieth of a step of the best choice of roundings" {
  var rng = random.new(1)
  for _ in 0..300 {
    restored = with_hedges(3, 2, 1.0, edit rng)
    distance = valid_near(restored, 2).distance_from(restored)
    for choice in 0..8 {
      other = DecimalTable.round_each(3, 2, (i, j) => {
        steps = 100.0 * restored.entry(i, j)
        if (choice >> (i + j - 1)) % 2 == 0 { steps.floor() } else { steps.ceil() }
      })

      if is_exactly_valid(other) { expect distance <= other.distance_from(restored) + 0.0005 }
    }
  }
}

// Shrinking alone would move some entries much further.
test "a market with close hedges stays close" {
  (days, most) = each((70, 0.007), (30, 0.015))
  market = Market.new(60, days)
  restored = restore(market.names, market.rows())
  expect not is_exactly_valid(DecimalTable.nearest(restored, 2))

  found = valid_near(restored, 2)
  expect is_exactly_valid(found)
  expect found.distance_from(restored) <= most
}

// Here most entries are no help, and pushing them all would do no better than shrinking's 0.27.
test "a market stays near with one decimal" {
  market = Market.new(60)
  restored = restore(market.names, market.rows(), 0.02)
  found = valid_near(restored, 1)
  expect is_exactly_valid(found)
  expect found.distance_from(restored) <= 0.18
}
