// The last resort for an impossible table, when adjusting its vectors has stalled.
//
// The rounds in rounds.stet move its entries toward a valid table within the limits. Near a close
// hedge their steps become tiny. Steps on vectors don't, so now and then this tries to finish by
// settling the vectors of the table that they've reached. Along a curve of close hedges both stall,
// and then it steers the vectors instead.

import ./adjusting { Storage }
import ./directions { Directions }
import ./eigen { Eigen }
import ./goal { Goal }
import ./original { Table }
import ./promise { repair_parts }
import ./rounding
import ./rounds { Rounds }
import ./steering

// It usually takes under 16 rounds, but close hedges can take hundreds, and very rarely thousands.
// They can also hide that a request is hopeless, so a large table, whose rounds are slow, gets
// fewer.
pub fn round_limit(size: Size) -> Size {
  if size <= 64 { 4_096 } else { 512 }
}

// Steering usually takes fewer bytes than more rounds would, but not always in a small table. There
// the rounds are cheap, so it waits for them all.
fn steering_round(size: Size, max_rounds: Size) -> Size {
  if size <= 32 { max_rounds } else { min(64, max_rounds) }
}

// Each count of factors is given only a few steps to get anywhere.
const short_wait = 32

// The last try at steering is the last resort, so it's given far longer than it should need.
const long_wait = 1_000

// Steered vectors only have their rounding to settle.
const rounding_wait = 8

// Returns vectors that are within tolerance, or none if it finds none. Steering part of the way
// through saves time and bytes, but may leave the table much further from the original than the
// limits need.
pub fn repair(goal: Goal, max_rounds: Size) -> Directions? {
  var rounds = try Rounds.new(goal)
  settled_by_round(edit rounds, steering_round(goal.original.size(), max_rounds), goal)
    else steered_with_few_factors(rounds, goal)
    else finished(edit rounds, max_rounds, goal)
}

// The same, but it only steers as a last resort. A guarantee needs a table near the original.
pub fn repair_nearby(goal: Goal, max_rounds: Size) -> Directions? {
  var rounds = try Rounds.new(goal)
  finished(edit rounds, max_rounds, goal)
}

fn finished(edit rounds: Rounds, max_rounds: Size, goal: Goal) -> Directions? {
  settled_by_round(edit rounds, max_rounds, goal) else with_split_factors(rounds, goal)
}

// Carries on with the rounds until their vectors can be settled, or they're hopeless.
fn settled_by_round(edit rounds: Rounds, last_round: Size, goal: Goal) -> Directions? {
  while rounds.count < last_round and not rounds.is_hopeless {
    rounds.advance()

    // Settling may use all of each allowance, so it gets a last try even when the rounds' share is
    // hopeless.
    if rounds.count.is_power_of_two() or rounds.is_hopeless {
      if settled(rounds, goal, :rounded) is some(directions) { return directions }
    }
  }

  none
}

// Each try comes twice as late and waits twice as long, so settling costs about what rounds do.
fn settled(rounds: Rounds, goal: Goal, storage: Storage) -> Directions? {
  var directions = Directions.new(rounds.vectors).with_length_one()
  max_wait = 4 + 2 * rounds.count
  if adjusting.settle(edit directions, goal, max_wait, storage) { directions } else { none }
}

// Steers with more and more factors, since fewer take fewer bytes.
fn steered_with_few_factors(rounds: Rounds, goal: Goal) -> Directions? {
  if rounds.is_hopeless { return none }

  size = goal.original.size()
  var factors = 0
  while factors < size {
    factors = min(factors + 2 + factors / 4, size)
    var directions = steering.steer(rounds.vectors, factors, goal, short_wait) else continue
    if adjusting.settle(edit directions, goal, rounding_wait, :rounded) { return directions }
  }

  none
}

// The room that's left may be narrower than a loading's step. Splitting takes more bytes, so it's
// the last resort.
fn with_split_factors(rounds: Rounds, goal: Goal) -> Directions? {
  if rounds.is_hopeless { return none }

  found = settled(rounds, goal, :split)
    else steering.steer(rounds.vectors, goal.original.size(), goal, long_wait)
  rounding.split_finely(try found, repair_parts)
}

// Returns the vectors of about the nearest valid table, whatever the goal is.
pub fn nearest_valid(original: Table) -> Directions {
  var eigen = Eigen.new(original.size())
  eigen.align(List.filled_by(original.size(), row => copy original.row(row)))
  Directions.new(eigen.positive_vectors()).with_length_one()
}
