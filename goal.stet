// What the encoder aims at, worked out once for all of its attempts.

import ./directions { Directions }
import ./exposure { Exposure, Term, Weights }
import ./matrix
import ./original { Table }
import ./problem { Problem }
import ./tolerance { Tolerance }

// The search adds floats in other orders than `verify` does, so it stops just short of each limit.
const safe_share = 0.999

// One sample exposure. Its risk and allowance are on the scale of its terms, which depends on the
// caller's units, so they can't be compared with another aim's.
pub data Aim { terms: List<Term>, risk: F64, allowance: F64 }

// The risk as a share of the largest amount, which is less for a closer hedge.
pub fn Aim.unhedged_share(self) -> F64 {
  largest = @terms.map(term => term.weight.abs()).max() else return 1.0
  @risk / largest
}

pub data Goal { original: read Table, aims: List<Aim>, entry_allowance: F64 }

pub fn Goal.new(original: Table, exposures: [Exposure], tolerance: Tolerance) -> Goal
    fails Problem {
  if not tolerance.is_valid() { fail :bad_tolerance }

  var aims = List<Aim>()
  for exposure in exposures {
    weights = Weights.of(exposure, original.series)
    variance = original.variance_of(weights) else fail :negative_variance(exposure.name)
    allowance = tolerance.allowance(weights.risk(variance)) / weights.scale
    aims.push(Aim {
      terms: weights.terms,
      risk: variance.sqrt(),
      allowance: safe_share * allowance,
    })
  }

  Goal { original, aims, entry_allowance: safe_share * tolerance.correlation }
}

// Returns the table that these vectors give, with the original's names.
pub fn Goal.table_of(self, directions: Directions) -> Table {
  var rows = matrix.products(directions.vectors)
  for at, edit row in rows { row[at] = 1.0 }
  Table.new(@original.names(), rows) catch _ { panic("no vector is longer than 1") }
}
