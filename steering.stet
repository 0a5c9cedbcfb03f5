// Moves all of a table's vectors at once, down the slope of their squared misses.
//
// Settling corrects one limit at a time. Along a curve of close hedges, each correction is undone
// by its neighbors, so the curve barely moves. This moves it as a whole. With a factor for each
// series the vectors can give any valid table, so there's no hollow to be trapped in short of an
// answer.

import math
import ./cholesky
import ./descent { Ground }
import ./directions { Directions }
import ./goal { Goal }
import ./matrix { Matrix, add_scaled }
import ./promise { steered_enough_share, steering_share }
import ./stiffness { Stiffness }

// A factor that's 0 in every vector has no slope, so each starts with this much in one of them.
const nudge = 1e-3

// Returns vectors that are within tolerance before they're rounded. It starts from the first few
// factors of `start`, and gives up when `max_wait` steps haven't halved the squared misses.
pub fn steer(start: Matrix, factors: Size, goal: Goal, max_wait: Int) -> Directions? {
  require factors > 0

  shortened = Directions.new(start.map(vector => copy vector.first_items(factors)))
  var vectors = shortened.with_length_one().padded_to(factors).vectors
  for at, edit vector in vectors { vector[at % factors] += nudge }

  frame = try Stiffness.new(goal)
  found = try descent.descend(frame.point_of(vectors), max_wait, at => survey(at, frame, goal))

  // Cholesky's method gives the same table, with many of the loadings at 0.
  steered = Directions.new(frame.vectors_at(found)).with_length_one()
  cholesky.exact_vectors(goal.table_of(steered))
}

// A point's vectors may have any lengths, and only their directions are held to the limits.
fn survey(point: Matrix, frame: Stiffness, goal: Goal) -> Ground {
  vectors = frame.vectors_at(point)
  directions = Directions.new(vectors).with_length_one()
  var ground = Ground {
    height: 0.0,
    slope: point.map(row => List.filled(row.size, 0.0)),
    is_good_enough: true,
  }

  add_entries(edit ground, directions.vectors, goal)
  add_risks(edit ground, directions, goal)

  // The lengths are still drawn toward 1, or a curve's would drift apart and it wouldn't turn as
  // one.
  stretches = vectors.map(vector => math.dot(vector, vector).sqrt() - 1.0)
  resistance = frame.resistance(stretches)
  ground.height += math.dot(stretches, resistance) / 2.0
  for row, edit slope in ground.slope {
    direction = directions.vectors[row]
    add_scaled(edit slope, direction, -math.dot(slope, direction))
    for edit rate in slope { rate /= 1.0 + stretches[row] }
    add_scaled(edit slope, direction, resistance[row])
  }

  Ground { ..ground, slope: frame.slope_at_point(ground.slope) }
}

simd fn add_entries(edit ground: Ground, vectors: Matrix, goal: Goal) {
  scale = stiffness.of_entries(goal)
  for i, vector in vectors {
    for j, entry in goal.original.row(i)[..i] {
      miss = math.dot(vector, vectors[j]) - entry
      rate = add_miss(edit ground, miss, goal.entry_allowance, scale) else continue
      add_scaled(edit ground.slope[i], vectors[j], rate)
      add_scaled(edit ground.slope[j], vector, rate)
    }
  }
}

simd fn add_risks(edit ground: Ground, directions: Directions, goal: Goal) {
  for aim in goal.aims {
    reading = directions.measure(aim.terms)
    miss = reading.risk - aim.risk
    rate = add_miss(edit ground, miss, aim.allowance, stiffness.of_risk(aim)) else continue
    for term in aim.terms {
      add_scaled(edit ground.slope[term.row], reading.totals, rate * term.weight / reading.risk)
    }
  }
}

// Returns how fast the height rises with the miss, or none if the miss is within its aim.
inline fn add_miss(edit ground: Ground, miss: F64, allowance: F64, scale: F64) -> F64? {
  if miss.abs() <= steering_share * allowance { return none }
  if not (miss.abs() <= steered_enough_share * allowance) { ground.is_good_enough = false }

  excess = miss - (steering_share * allowance).copysign(miss)
  ground.height += scale * excess * excess / 2.0
  scale * excess
}
