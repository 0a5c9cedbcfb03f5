// The last resort for an impossible table, when adjusting its vectors has stalled.
//
// This works on the entries, and not on vectors. There the valid tables are a convex set, and so
// are those within tolerance, so it can't get stuck short of an answer. It steps to the nearest
// table of each set in turn, and carries over how far the valid set had to push back (Douglas and
// Rachford's method). Each round costs the cube of the number of series.

import math
import ./directions { Directions }
import ./eigen { Eigen }
import ./goal { Goal }
import ./limits { Limits, Matrix, zeros }

// It aims at one share of each allowance, and stops at a larger one, which still leaves room for
// rounding. README.md promises to find a table if there's one within 0.9, which is less than both.
const aimed_share = 0.93
const accepted_share = 0.97

// It usually takes a few dozen at most. A nearly perfect hedge can take hundreds.
const round_limit = 2_000

// Below this, the sign of a sum over the push may come from rounding alone.
const faintest_push = 1e-9

// Returns vectors that are within tolerance, or none if it finds none.
pub fn repair(goal: Goal, max_rounds: Size = round_limit) -> Directions? {
  size = goal.original.size()
  var limits = try Limits.new(goal, aimed_share)
  var valid = List.filled_by(size, row => copy goal.original.row(row))
  var push = zeros(size), eigen = Eigen.new(size)
  for _ in 0..max_rounds {
    target = minus(limits.nearest(plus(valid, push)), push)
    eigen.align(target)
    vectors = eigen.positive_vectors()
    valid = products(vectors)
    push = products(eigen.negative_vectors())

    directions = with_length_one(vectors)
    if is_accepted(directions, goal) { return directions }

    // The push has no negative values, so its product with any valid table is at least 0. If that
    // of every table within the limits is less, then none of them is valid.
    is_pushing = push.any(row => row.any(entry => entry > faintest_push))
    if is_pushing and limits.ceiling(push) < 0.0 { return none }
  }

  none
}

fn products(vectors: [List<F64>]) -> Matrix { vectors.map(a => vectors.map(b => math.dot(a, b))) }

fn plus(a: Matrix, b: Matrix) -> Matrix {
  List.filled_by(a.size, i => List.filled_by(a.size, j => a[i][j] + b[i][j]))
}

fn minus(a: Matrix, b: Matrix) -> Matrix {
  List.filled_by(a.size, i => List.filled_by(a.size, j => a[i][j] - b[i][j]))
}

fn with_length_one(take vectors: List<List<F64>>) -> Directions {
  for edit vector in vectors {
    length = math.dot(vector, vector).sqrt()
    if length == 0.0 { continue }
    for edit loading in vector { loading /= length }
  }

  Directions { factors: vectors.first()?.size else 0, vectors }
}

simd fn is_accepted(directions: Directions, goal: Goal) -> Bool {
  for i, vector in directions.vectors {
    for j, entry in goal.original.row(i)[..i] {
      found = math.dot(vector, directions.vectors[j])
      if not found.is_near(entry, accepted_share * goal.entry_allowance) { return false }
    }
  }

  goal.aims.all(aim => {
    directions.measure(aim.terms).risk.is_near(aim.risk, accepted_share * aim.allowance)
  })
}
