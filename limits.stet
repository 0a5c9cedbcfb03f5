// The tables that are within a share of the goal's allowances, whether they're valid or not.
//
// Each limit is linear in the entries, so this is a convex set with flat sides.

import math
import ./exposure { Term }
import ./goal { Aim, Goal }
import ./matrix { Matrix, zeros }
import ./original { Table }
import ./promise { finest_band, finest_range }

// Each call of `nearest` carries on from the last one's pulls, so a few passes are enough.
const passes = 4

pub type Limits {
  original: read Table,
  entry_allowance: F64,
  bands: List<Band>,
  pulled: Matrix,  // How far the bands have pulled each entry down, in all.
}

// One exposure's limits, on the part of its variance that comes from pairs of different series.
type Band {
  terms: [Term],
  most_risk: F64,
  low: F64,
  high: F64,
  slope_squared: F64,  // How much that part falls for a pull of 1.
  pull: F64 = 0.0,     // Each entry is lowered by this, times its two weights.
}

// Returns none if some limit is too narrow to aim at.
pub fn Limits.new(goal: Goal, share: F64) -> Limits? {
  entry_allowance = min(share * goal.entry_allowance, 2.0)
  if entry_allowance < finest_range { return none }

  var bands = List<Band>()
  for aim in goal.aims {
    band = Band.new(aim, share) else continue
    if band.high - band.low < finest_band * band.slope_squared.sqrt() { return none }
    bands.push(band)
  }

  size = goal.original.size()
  Limits { original: goal.original, entry_allowance, bands, pulled: zeros(size) }
}

// Returns none if no correlation affects the risk, as when it holds just one series.
fn Band.new(aim: Aim, share: F64) -> Band? {
  var diagonal = 0.0, slope_squared = 0.0
  for term in aim.terms {
    slope_squared += 2.0 * diagonal * term.weight * term.weight
    diagonal += term.weight * term.weight
  }

  if slope_squared < F64.epsilon() * F64.epsilon() { return none }
  low = max(aim.risk - share * aim.allowance, 0.0)
  high = aim.risk + share * aim.allowance
  Band {
    terms: aim.terms,
    most_risk: high,
    low: low * low - diagonal,
    high: high * high - diagonal,
    slope_squared,
  }
}

// Returns roughly the nearest table to the target that's within the limits (Hildreth's method).
pub fn Limits.nearest(edit self, target: Matrix) -> Matrix {
  var near = zeros(target.size)
  for _ in 0..passes {
    for i, row in target {
      for j, entry in @original.row(i) {
        near[i][j] =
          (row[j] - @pulled[i][j]).clamp(entry - @entry_allowance, entry + @entry_allowance)
      }

      near[i][i] = 1.0
    }

    for edit band in @bands {
      // This is what the band would find if it let go.
      free = pair_sum(near, band.terms) + band.pull * band.slope_squared
      pull = (free - free.clamp(band.low, band.high)) / band.slope_squared
      if pull == band.pull { continue }
      add_to_pairs(edit near, band.terms, band.pull - pull)
      add_to_pairs(edit @pulled, band.terms, pull - band.pull)
      band.pull = pull
    }
  }

  near
}

// Returns a number that no table within the limits exceeds, when its entries are multiplied by
// these and added up. It's lowest if they point the way that `nearest` last came from.
pub fn Limits.ceiling(self, multipliers: Matrix) -> F64 {
  var total = 0.0
  for band in @bands {
    total += band.pull * if band.pull > 0.0 { band.high } else { band.low }
  }

  for i, row in multipliers {
    for j, entry in @original.row(i) {
      left = row[j] - @pulled[i][j]
      total += if i == j { left } else { left * entry + left.abs() * @entry_allowance }
    }
  }

  total
}

// Whether some exposure has to move with other series by more than its risk allows, as when two
// pegged series disagree about the rest. No valid table is within the limits then, since a
// covariance is at most the product of the two risks.
pub fn Limits.have_torn_hedge(self) -> Bool {
  @bands.any(band => {
    // Holding this much of each series gives a covariance of at least the sum of their squares.
    amounts = List.filled_by(@original.size(), row => @least_covariance(row, band.terms))
    covariance = math.dot(amounts, amounts)
    covariance * covariance > band.most_risk * band.most_risk * @most_variance(amounts)
  })
}

// The covariance of one series with the terms that's nearest to 0, within the limits on entries.
fn Limits.least_covariance(self, row: Size, terms: [Term]) -> F64 {
  entries = @original.row(row)
  var covariance = 0.0, slack = 0.0
  for term in terms {
    if term.row == row {
      covariance += term.weight
    } else {
      covariance += term.weight * entries[term.row]
      slack += term.weight.abs() * @entry_allowance
    }
  }

  covariance - covariance.clamp(-slack, slack)
}

// The most variance that these amounts can have, within the limits on entries.
fn Limits.most_variance(self, amounts: [F64]) -> F64 {
  var total = 0.0
  for i, amount in amounts {
    for j, entry in @original.row(i) {
      product = amount * amounts[j]
      total += if i == j { product } else { product * entry + product.abs() * @entry_allowance }
    }
  }

  total
}

fn pair_sum(matrix: Matrix, terms: [Term]) -> F64 {
  var total = 0.0
  for a in terms {
    for b in terms {
      if a.row != b.row { total += a.weight * b.weight * matrix[a.row][b.row] }
    }
  }

  total
}

fn add_to_pairs(edit matrix: Matrix, terms: [Term], scale: F64) {
  for a in terms {
    for b in terms {
      if a.row != b.row { matrix[a.row][b.row] += scale * (a.weight * b.weight) }
    }
  }
}
