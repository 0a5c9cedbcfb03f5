// Hunts for the exposures that a restored table treats worst, and holds them to the words of the
// guarantee. This shares nothing with margins.stet.

import corrpack { Exposure, Guarantee, PackedTable }
import math
import ./plain

// Returns the amounts of size 1 that a symmetric matrix gives the most variance. Adding to its
// diagonal makes every variance positive, and then squaring it again and again leaves only the
// most.
fn top_direction(take matrix: List<List<F64>>) -> List<F64> {
  shift = 1.0 + math.sum_of(matrix, row => math.dot(row, row)).sqrt()
  var power = matrix
  for at, edit row in power { row[at] += shift }
  for _ in 0..48 {
    total = math.sum_of(power, row => math.dot(row, row))
    power = power.map(a => power.map(b => math.dot(a, b) / total))
  }

  longest = power.max_by(row => math.dot(row, row)) else return []
  length = math.dot(longest, longest).sqrt()
  longest.map(amount => amount / length)
}

// The restored variance is furthest above and below this multiple of the original along these two.
fn extremes(rows: [List<F64>], restored: [List<F64>], multiple: F64) -> List<List<F64>> {
  [1.0, -1.0].map(sign => top_direction(List.filled_by(rows.size, i => {
    List.filled_by(rows.size, j => sign * (restored[i][j] - multiple * rows[i][j]))
  })))
}

// The worst exposure is an extreme for some multiple, or else a mix of two that are.
fn suspects(names: [Text], rows: [List<F64>], restored: [List<F64>], share: F64) -> List<Exposure> {
  multiples = [
    0.0,
    (1.0 - share).powi(2),
    1.0 - share,
    1.0,
    1.0 + share,
    (1.0 + share).powi(2),
    9.0,
  ]
  found = multiples.map(multiple => extremes(rows, restored, multiple))
  var mixes = found.flat_map(pair => pair)
  for at in 1..found.size {
    for side in 0..2 {
      for ratio in [0.01, 0.1, 0.3, 1.0, 3.0, 10.0, 100.0] {
        mixes.push(
          List.filled_by(names.size, row => found[at][side][row] + ratio * found[at - 1][side][row])
        )
      }
    }
  }

  mixes.map(amounts => Exposure {
    name: "suspect",
    amounts: List.filled_by(names.size, row => (names[row], amounts[row])),
  })
}

fn risk(names: [Text], rows: [List<F64>], exposure: Exposure) -> F64 {
  max(plain.variance(names, rows, exposure), 0.0).sqrt()
}

// Returns the most of its allowance that any suspect uses, so above 1 means that it's broken.
pub fn use_of(guarantee: Guarantee, restored: PackedTable, rows: [List<F64>]) -> F64 {
  names = restored.names()
  written_out = restored.rows()
  var most = 0.0
  for exposure in suspects(names, rows, written_out, guarantee.share) {
    before = risk(names, rows, exposure)
    moved = (risk(names, written_out, exposure) - before).abs()
    size = math.sum_of(exposure.amounts, ((_, amount)) => amount * amount).sqrt()
    if moved > 0.0 {
      most = max(most, moved / max(guarantee.share * before, guarantee.floor * size))
    }
  }

  most
}

pub fn expect_guarantee(guarantee: Guarantee, restored: PackedTable, rows: [List<F64>]) {
  expect use_of(guarantee, restored, rows) <= 1.0
  for exposure in suspects(restored.names(), rows, restored.rows(), guarantee.share) {
    range = restored.risk_range(exposure)
    expect range.low <= risk(restored.names(), rows, exposure) <= range.high
  }
}
