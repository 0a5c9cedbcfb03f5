import random
import ./decimals { Places, Steps, steps_in_one }
import ./tests/exact

// The correlations of the second series with the first, and of the third with those two.
fn triple(places: Places, ab: Steps, ac: Steps, bc: Steps) -> DecimalTable {
  DecimalTable.new(3, places, (row, column) => [ab, ac, bc][row + column - 1])
}

test "every table of three series with one decimal" {
  for ab in -10..=10 {
    for ac in -10..=10 {
      for bc in -10..=10 {
        determinant = 1_000 + 2 * ab * ac * bc - 10 * (ab * ab + ac * ac + bc * bc)
        expect is_valid(triple(1, ab, ac, bc)) == (determinant >= 0)
      }
    }
  }
}

// The impossible ones have a lowest variance of about -1e-18.
test "a negative variance that's too small for floats is still found" {
  expect is_valid(triple(9, -500_000_000, -500_000_000, -500_000_000))
  expect not is_valid(triple(9, -500_000_000, -500_000_001, -499_999_999))
  expect is_valid(triple(9, 1_000_000_000, 300_000_000, 300_000_000))
  expect not is_valid(triple(9, 1_000_000_000, 300_000_000, 300_000_001))
}

type Series = Int where 2 <= it <= 12

// Each has length 10, so their dot products have two decimals, and any five hold a perfect hedge.
const directions = [[10, 0, 0, 0], [6, 8, 0, 0], [5, 5, 5, 5], [1, 1, 7, 7], [1, 3, 3, 9]]

test "a table with perfect hedges is valid, and nudging it is judged exactly" (
  size: Series,
  places: Places,
  seed: u16,
) {
  var rng = random.new(seed)
  vectors = List.filled_by(size, _ => {
    var vector = directions[rng.below(directions.size)].map(part => part * (2 * rng.below(2) - 1))
    rng.shuffle(edit vector)
    vector
  })

  fine = Places(max(places, 2))
  one = steps_in_one(fine)
  hedged = DecimalTable.new(size, fine, (i, j) => {
    [0, 1, 2, 3].sum(at => vectors[i][at] * vectors[j][at]) * (one / 100)
  })

  expect is_valid(hedged)

  nudged = DecimalTable.new(size, fine, (i, j) => {
    nudge = if rng.below(size * size) < 3 { rng.between(-1, 1) } else { 0 }
    (hedged.entry(i, j) + nudge).clamp(-one, one)
  })

  expect is_valid(nudged) == exact.is_valid(exact.rows_of(nudged))
}
