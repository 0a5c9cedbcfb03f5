// The last resort for an impossible table, when adjusting its vectors has stalled.
//
// This works on the entries, and not on vectors. There the valid tables are a convex set, and so
// are those within tolerance, so it can't get stuck short of an answer. It steps to the nearest
// table of each set in turn, and carries over how far the valid set had to push back (Douglas and
// Rachford's method). Each round costs the cube of the number of series.
//
// Near a close hedge the two sets meet at a thin angle, and those steps become tiny. Steps on
// vectors don't, so it finishes by settling the vectors of the table that it has reached.

import math
import ./adjusting
import ./directions { Directions }
import ./eigen { Eigen }
import ./goal { Goal }
import ./limits { Limits, Matrix, zeros }
import ./original { Table }
import ./rounding

// It aims at this share of each allowance. README.md promises to find a table if there's one within
// 0.9, which is less.
const aimed_share = 0.93

// It usually takes under 16 rounds, but close hedges can take hundreds, and very rarely thousands.
// They can also hide that a request is hopeless, so a large table, whose rounds are slow, gets
// fewer.
pub fn round_limit(size: Size) -> Size {
  if size <= 64 { 4_096 } else { 512 }
}

// Below this, the sign of a sum over the push may come from rounding alone.
const faintest_push = 1e-9

// This brings a correlation within about 1e-10, and the promise leaves at least 1e-8 of room.
const split_parts = 3

// Returns vectors that are within tolerance, or none if it finds none.
pub fn repair(goal: Goal, max_rounds: Size) -> Directions? {
  size = goal.original.size()
  var limits = try Limits.new(goal, aimed_share)
  var valid = List.filled_by(size, row => copy goal.original.row(row))
  var push = zeros(size), eigen = Eigen.new(size)

  // It would take hundreds of rounds to find this out from the push.
  is_torn = limits.have_torn_hedge()
  for round in 1..=max_rounds {
    target = minus(limits.nearest(plus(valid, push)), push)
    eigen.align(target)
    vectors = eigen.positive_vectors()
    valid = products(vectors)
    push = products(eigen.negative_vectors())

    // The push has no negative values, so its product with any valid table is at least 0. If that
    // of every table within the limits is less, then none of them is valid.
    is_pushing = push.any(row => row.any(entry => entry > faintest_push))
    is_hopeless = is_torn or (is_pushing and limits.ceiling(push) < 0.0)

    // Each try comes twice as late and waits twice as long, so settling costs about what rounds do.
    // It may use all of each allowance, so it gets a last try even when the aimed share is
    // hopeless.
    if round.is_power_of_two() or is_hopeless {
      var directions = with_length_one(vectors)
      if adjusting.settle(edit directions, goal, 4 + 2 * round, :rounded) { return directions }
    }

    if is_hopeless { return none }
  }

  // The room that's left may be narrower than a loading's step. Splitting takes more bytes, so it
  // goes last.
  var directions = with_length_one(eigen.positive_vectors())
  if not adjusting.settle(edit directions, goal, 4 + 2 * max_rounds, :split) { return none }
  rounding.split_finely(directions, split_parts)
}

// Returns the vectors of about the nearest valid table, whatever the goal is.
pub fn nearest_valid(original: Table) -> Directions {
  var eigen = Eigen.new(original.size())
  eigen.align(List.filled_by(original.size(), row => copy original.row(row)))
  with_length_one(eigen.positive_vectors())
}

fn products(vectors: [List<F64>]) -> Matrix { vectors.map(a => vectors.map(b => math.dot(a, b))) }

fn plus(a: Matrix, b: Matrix) -> Matrix {
  List.filled_by(a.size, i => List.filled_by(a.size, j => a[i][j] + b[i][j]))
}

fn minus(a: Matrix, b: Matrix) -> Matrix {
  List.filled_by(a.size, i => List.filled_by(a.size, j => a[i][j] - b[i][j]))
}

fn with_length_one(take vectors: List<List<F64>>) -> Directions {
  for edit vector in vectors {
    length = math.dot(vector, vector).sqrt()
    if length == 0.0 { continue }
    for edit loading in vector { loading /= length }
  }

  Directions { factors: vectors.first()?.size else 0, vectors }
}
