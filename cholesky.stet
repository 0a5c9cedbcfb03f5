// Factors that explain all of a table, and leave no series any variation of its own. Unlike a root
// in roots.stet, they're found for any table, even a singular or an impossible one.

import math
import ./directions { Directions }
import ./original { Table }

// Variance below this is rounding error, and dividing by its root would only magnify noise.
const negligible = 1e-14

// A series that has less than this share of the most that's left would magnify noise too.
const least_share = 1e-3

// Returns a vector for each series, by Cholesky's method. Each factor is the part of one series
// that the earlier factors leave unexplained, and the series with the most of that goes next.
// Series that are in `order` go in that order instead, so long as they have enough left.
pub simd fn exact_vectors(original: Table, order: [Size] = []) -> Directions {
  var vectors = List.filled(original.size(), List<F64>())
  var unexplained = List.filled(original.size(), 1.0), factors: Size = 0
  while unexplained.find_max_by(left => left) is some(most) and unexplained[most] > negligible {
    enough = max(least_share * unexplained[most], negligible)
    pivot = order.first_where(row => unexplained[row] > enough) else most
    pivot_vector = copy vectors[pivot]
    deviation = unexplained[pivot].sqrt()
    for row, entry in original.row(pivot) {
      if unexplained[row] <= negligible {
        vectors[row].push(0.0)
        continue
      }

      // Only an impossible table asks for more than a series has left.
      limit = unexplained[row].sqrt()
      loading = ((entry - math.dot(vectors[row], pivot_vector)) / deviation).clamp(-limit, limit)
      vectors[row].push(loading)
      unexplained[row] -= loading * loading
    }

    unexplained[pivot] = 0.0
    factors += 1
  }

  Directions { factors, vectors }
}
