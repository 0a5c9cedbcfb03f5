// Looks for a valid table within the limits, a round at a time.
//
// This works on the entries, and not on vectors. There the valid tables are a convex set, and so
// are those within tolerance, so it can't get stuck short of an answer. It steps to the nearest
// table of each set in turn, and carries over how far the valid set had to push back (Douglas and
// Rachford's method). Each round costs the cube of the number of series.

import ./eigen { Eigen }
import ./goal { Goal }
import ./limits { Limits }
import ./matrix { Matrix, minus, plus, products, zeros }
import ./promise { rounds_share }

// Below this, the sign of a sum over the push may come from rounding alone.
const faintest_push = 1e-9

pub type Rounds {
  limits: Limits,
  is_torn: Bool,    // Whether the limits tear a hedge, which would take hundreds of rounds to show.
  reached: Matrix,  // The original, and after each round a valid table.
  push: Matrix,
  eigen: Eigen,

  pub readonly count: Size = 0,

  // The vectors of the valid table that the last round reached.
  pub readonly vectors: Matrix = [],

  // Whether the last round showed that no valid table is within the limits.
  pub readonly is_hopeless: Bool = false,
}

// Returns none if some limit is too narrow to aim at.
pub fn Rounds.new(goal: Goal) -> Rounds? {
  limits = try Limits.new(goal, rounds_share)
  is_torn = limits.have_torn_hedge()
  size = goal.original.size()
  reached = List.filled_by(size, row => copy goal.original.row(row))
  Rounds { limits, is_torn, reached, push: zeros(size), eigen: Eigen.new(size) }
}

pub fn Rounds.advance(edit self) {
  target = minus(@limits.nearest(plus(@reached, @push)), @push)
  @eigen.align(target)
  @vectors = @eigen.positive_vectors()
  @reached = products(@vectors)
  @push = products(@eigen.negative_vectors())
  @count += 1

  // The push has no negative values, so its product with any valid table is at least 0. If that of
  // every table within the limits is less, then none of them is valid.
  is_pushing = @push.any(row => row.any(entry => entry > faintest_push))
  @is_hopeless = @is_torn or (is_pushing and @limits.ceiling(@push) < 0.0)
}
