// The rule of 90%, for forward curves whose spreads and butterflies are samples. Those hold each
// curve nearly rigid, so mending a correlation between two curves has to move them whole.

import corrpack { Exposure, Tolerance }
import random
import ./trips { expect_success }
import ../samples/smooth { curves, spreads_and_butterflies }

fn with_entry(take rows: List<List<F64>>, i: Size, j: Size, entry: F64) -> List<List<F64>> {
  (rows[i][j], rows[j][i]) = (entry, entry)
  rows
}

test "six curves with a stale correlation" {
  set_time_limit(120s)
  rows = with_entry(curves(6, 12, 0.9998), 0, 12, 0.5)
  samples = spreads_and_butterflies(6, 12)
  tolerance = Tolerance { risk: 0.01, correlation: each(0.5, 0.34, 2.0) }
  expect_success(rows, each(samples, samples.reversed()), tolerance)
}

test "two short curves with a stale correlation" {
  set_time_limit(120s)
  rows = with_entry(curves(2, 6, 0.9999), 0, 6, -0.2)
  samples = spreads_and_butterflies(2, 6)
  expect_success(rows, each(samples, samples.reversed()), Tolerance {
    risk: 0.01,
    correlation: 2.0,
  })
}

// Spoiling only the correlations between curves leaves every sample's risk as it was, so the table
// before that is within the limits. Generated sizes lean small, so this draws its own.
test "curves encode however the correlations between them are spoiled, with the samples in any order" {
  set_time_limit(120s)
  var rng = random.new(each(0..24))
  (count, months) = (rng.between(2, 5), rng.between(4, 10))
  valid = curves(count, months, 1.0 - 1e-4 * (1.0 + 2.0 * rng.float()), 0.5 + 0.45 * rng.float())

  // Anything from one entry to all of them is spoiled.
  distance = 0.1 + 1.3 * rng.float()
  share_spoiled = rng.float().powi(4)
  var rows = with_entry(valid, 0, months, valid[0][months] - distance)
  for i in months..rows.size {
    for j in 0..i / months * months {
      if rng.float() >= share_spoiled { continue }
      rows = with_entry(rows, i, j, min(valid[i][j] + distance.copysign(rng.normal()), 1.0))
    }
  }

  var samples = spreads_and_butterflies(count, months)
  rng.shuffle(edit samples)
  correlation = [distance / 0.9, 2.0][rng.below(2)]
  expect_success(rows, samples, Tolerance { risk: [0.01, 0.002][rng.below(2)], correlation })
}

// The amounts alternate along a curve. Its risk is just over a hundredth of each, and may move by
// just over 1e-5 of each, so none of the README's exceptions applies.
fn expect_strips_kept(months: Size, risk: F64) {
  rows = with_entry(curves(2, months, 1.0 - (risk / 1e6).powi(2) / F64(months)), 0, months, 0.5)
  strips = [0, months].map(first => Exposure {
    name: "strip",
    amounts: List.filled_by(months, at => ("s{first + at}", if at % 2 == 0 { 1e6 } else { -1e6 })),
  })

  expect_success(rows, strips, Tolerance { risk: 10.1 / risk, correlation: 0.34 })
}

// Shared among so many entries, the limit leaves each less room than one step of a loading.
test "a close hedge of 40 series is kept within a tight limit" {
  set_time_limit(120s)
  expect_strips_kept(40, 10_500.0)
}
