// Finds short direction vectors for a table, by adding factors until the goal can be met.

import math
import ./adjusting
import ./directions { Directions }
import ./goal { Goal }
import ./matrix { Matrix, add_scaled, zeros }
import ./original { Table }

// A new factor only has to be roughly right, since `adjust` and later factors take up the slack.
const passes_per_factor = 6

// Returns vectors that are well within tolerance, or none if it finds none with up to
// `max_factors`.
pub fn fit(goal: Goal, take start: Directions, max_factors: Size) -> Directions? {
  first_count = start.factors
  var directions = start
  var residual = Residual.new(goal.original, directions)
  loop {
    // An attempt that stalls leaves its vectors distorted, so each works on a copy.
    var attempt = copy directions
    if adjusting.adjust(edit attempt, goal) { return attempt }
    if directions.factors >= max_factors { return none }

    // Growing by a quarter keeps the cost of all the attempts to a few times that of the last.
    added = directions.factors - first_count
    for _ in 0..min(1 + added / 4, max_factors - directions.factors) {
      for row, loading in residual.take_factor() { directions.vectors[row].push(loading) }
      directions.factors += 1
    }
  }
}

// What the factors so far leave unexplained.
type Residual {
  correlations: Matrix,  // Its diagonal is 0, since own variation makes up any difference.
  own_variances: List<F64>,
}

simd fn Residual.new(original: Table, directions: Directions) -> Residual {
  vectors = directions.vectors
  var correlations = zeros(vectors.size)
  for i, vector in vectors {
    for j, entry in original.row(i)[..i] {
      left = entry - math.dot(vector, vectors[j])
      correlations[i][j] = left
      correlations[j][i] = left
    }
  }

  own_variances = vectors.map(vector => max(1.0 - math.dot(vector, vector), 0.0))
  Residual { correlations, own_variances }
}

// Removes the factor that explains the most, and returns each series' loading on it.
simd fn Residual.take_factor(edit self) -> List<F64> {
  var factor = @first_guess()
  var length_squared = math.dot(factor, factor)
  for _ in 0..passes_per_factor {
    for row, correlations in @correlations {
      // Each loading moves toward its least-squares value, given all the others.
      before = factor[row]
      limit = @own_variances[row].sqrt()
      pull = math.dot(correlations, factor) + before * before * before
      factor[row] = if length_squared > 0.0 {
        (pull / length_squared).clamp(-limit, limit)
      } else {
        0.0
      }

      length_squared += factor[row] * factor[row] - before * before
    }
  }

  for row, loading in factor {
    add_scaled(edit @correlations[row], factor, -loading)
    @correlations[row][row] = 0.0
    @own_variances[row] = max(@own_variances[row] - loading * loading, 0.0)
  }

  factor
}

// Returns a factor that would explain the correlations of the series that's worst explained.
inline fn Residual.first_guess(self) -> List<F64> {
  sizes = @correlations.map(correlations => math.dot(correlations, correlations))
  worst = sizes.find_max_by(size => size) else return []
  if sizes[worst] == 0.0 { return List.filled(sizes.size, 0.0) }

  loading = sizes[worst].sqrt().sqrt()
  var factor = @correlations[worst].map(correlation => correlation / loading)
  factor[worst] = loading
  factor
}
