// The last resort for an impossible table, when adjusting its vectors has stalled.
//
// This works on the entries, and not on vectors. There the valid tables are a convex set, and so
// are those within tolerance, so it can't get stuck short of an answer. It steps to the nearest
// table of each set in turn, and carries over how far the valid set had to push back (Douglas and
// Rachford's method). Each round costs the cube of the number of series.
//
// Near a close hedge the two sets meet at a thin angle, and those steps become tiny. Steps on
// vectors don't, so it finishes by settling the vectors of the table that it has reached. Along a
// curve of close hedges both stall, and then it steers the vectors instead.

import ./adjusting
import ./directions { Directions }
import ./eigen { Eigen }
import ./goal { Goal }
import ./limits { Limits }
import ./matrix { Matrix, minus, plus, products, zeros }
import ./original { Table }
import ./promise { repair_parts, rounds_share }
import ./rounding
import ./steering

// It usually takes under 16 rounds, but close hedges can take hundreds, and very rarely thousands.
// They can also hide that a request is hopeless, so a large table, whose rounds are slow, gets
// fewer.
pub fn round_limit(size: Size) -> Size {
  if size <= 64 { 4_096 } else { 512 }
}

// Below this, the sign of a sum over the push may come from rounding alone.
const faintest_push = 1e-9

// Steering usually takes fewer bytes than more rounds would, but not always in a small table. There
// the rounds are cheap, so it waits for them all.
fn steering_round(size: Size, max_rounds: Size) -> Size {
  if size <= 32 { max_rounds } else { 64 }
}

// Each count of factors is given only a few steps to get anywhere.
const short_wait = 32

// The last try at steering is the last resort, so it's given far longer than it should need.
const long_wait = 1_000

// Steered vectors only have their rounding to settle.
const rounding_wait = 8

// Returns vectors that are within tolerance, or none if it finds none. Early steering saves time
// and bytes, but may leave the table much further from the original than the limits need.
pub fn repair(goal: Goal, max_rounds: Size, steers_early: Bool = true) -> Directions? {
  size = goal.original.size()
  var limits = try Limits.new(goal, rounds_share)
  var valid = List.filled_by(size, row => copy goal.original.row(row))
  var push = zeros(size), eigen = Eigen.new(size)

  // It would take hundreds of rounds to find this out from the push.
  is_torn = limits.have_torn_hedge()
  for round in 1..=max_rounds {
    target = minus(limits.nearest(plus(valid, push)), push)
    eigen.align(target)
    vectors = eigen.positive_vectors()
    valid = products(vectors)
    push = products(eigen.negative_vectors())

    // The push has no negative values, so its product with any valid table is at least 0. If that
    // of every table within the limits is less, then none of them is valid.
    is_pushing = push.any(row => row.any(entry => entry > faintest_push))
    is_hopeless = is_torn or (is_pushing and limits.ceiling(push) < 0.0)

    // Each try comes twice as late and waits twice as long, so settling costs about what rounds do.
    // It may use all of each allowance, so it gets a last try even when the aimed share is
    // hopeless.
    if round.is_power_of_two() or is_hopeless {
      var directions = Directions.new(vectors).with_length_one()
      if adjusting.settle(edit directions, goal, 4 + 2 * round, :rounded) { return directions }
    }

    if is_hopeless { return none }
    if steers_early and round == steering_round(size, max_rounds) {
      if with_few_factors(vectors, goal) is some(directions) { return directions }
    }
  }

  // The room that's left may be narrower than a loading's step. Splitting takes more bytes, so it
  // goes last.
  vectors = eigen.positive_vectors()
  var directions = Directions.new(vectors).with_length_one()
  if not adjusting.settle(edit directions, goal, 4 + 2 * max_rounds, :split) {
    directions = try steering.steer(vectors, size, goal, long_wait)
  }

  rounding.split_finely(directions, repair_parts)
}

// Steers with more and more factors, since fewer take fewer bytes.
fn with_few_factors(vectors: Matrix, goal: Goal) -> Directions? {
  var factors = 0
  while factors < vectors.size {
    factors = min(factors + 2 + factors / 4, vectors.size)
    var directions = steering.steer(vectors, factors, goal, short_wait) else continue
    if adjusting.settle(edit directions, goal, rounding_wait, :rounded) { return directions }
  }

  none
}

// Returns the vectors of about the nearest valid table, whatever the goal is.
pub fn nearest_valid(original: Table) -> Directions {
  var eigen = Eigen.new(original.size())
  eigen.align(List.filled_by(original.size(), row => copy original.row(row)))
  Directions.new(eigen.positive_vectors()).with_length_one()
}
