// Moves entries the way that raises a table's lowest variances, and puts back those that needn't
// have moved. All distances are in steps.

import ./decimals { DecimalTable }
import ./matrix { Matrix }
import ./roots
import ./unrounded { Unrounded }
import ./validity

// Each round of a search costs the cube of the number of series, and more of them gain little.
const rounds = 64

// In one round, the hardest push moves an entry by this much. More would overshoot.
const stride = 0.5

// Pushes the entries the way that raises the lowest variances, and lets them reach a little further
// from what's wanted in each round. Small pushes add up until they change how an entry is rounded.
// Returns none if the reach grows to `limit` first.
pub fn pushed(wanted: Unrounded, limit: F64) -> DecimalTable? {
  claim if result is some(found) { validity.is_valid(found) and wanted.has_shape_of(found) }

  one = wanted.one()
  var candidate = wanted.rounded(), moving = copy wanted.below, lift = 1.0
  for round in 0..rounds {
    reach = 0.5 * (2.0 * limit).pow(F64(round + 1) / F64(rounds + 1))
    pushes = pushes_from(lifted_inverse(candidate, edit lift))

    // Only the entries that have room to move set the pace.
    var hardest = 0.0
    for i, entries in candidate.below {
      for j, entry in entries {
        next = F64(entry) + 1.0.copysign(pushes[i][j])
        if (next - wanted.below[i][j]).abs() <= reach { hardest = max(hardest, pushes[i][j].abs()) }
      }
    }

    if hardest == 0.0 { continue }
    for i, edit entries in moving {
      for j, edit entry in entries {
        // Anything between these is rounded to a correlation that's within reach.
        low = max((wanted.below[i][j] - reach).ceil(), -one) - 0.49
        high = min((wanted.below[i][j] + reach).floor(), one) + 0.49
        entry = (entry + stride * pushes[i][j] / hardest).clamp(low, high)
      }
    }

    candidate = DecimalTable.round_each(wanted.size(), wanted.places, (i, j) => moving[i][j])
    if validity.is_valid(candidate) { return candidate }
  }

  none
}

// A step in one entry multiplies the determinant by (1 ± slope)² less the product of two entries
// on the inverse's diagonal. Unless that's above 1 it's only noise, so the entry isn't pushed.
fn pushes_from(slopes: Matrix) -> Matrix {
  List.filled_by(slopes.size, i => List.filled_by(i, j => {
    least = (1.0 + slopes[i][i] * slopes[j][j]).sqrt() - 1.0
    max(slopes[i][j].abs() - least, 0.0).copysign(slopes[i][j])
  }))
}

// Puts entries back to their nearest decimals where the table stays valid. Those that do the least
// good go first, in batches that are halved whenever one is refused.
pub fn put_back(take found: DecimalTable, nearest: DecimalTable) -> DecimalTable {
  proved require validity.is_valid(found)

  claim validity.is_valid(result)
    and result.size() == found.size()
    and result.places == found.places

  var best = found, lift = 1.0, moved = List<(Size, Size)>()
  for i, entries in nearest.below {
    for j, entry in entries {
      if best.entry(i, j) != entry { moved.push((i, j)) }
    }
  }

  slopes = lifted_inverse(best, edit lift)
  moved.sort_by(((i, j)) => slopes[i][j] * F64(best.entry(i, j) - nearest.entry(i, j)))

  var done = 0, batch = moved.size
  for _ in 0..rounds {
    if done == moved.size { break }

    entries = moved[done..].first_items(batch)
    var candidate = copy best
    for (i, j) in entries { candidate.set(i, j, nearest.entry(i, j)) }
    is_valid = validity.is_valid(candidate)
    if is_valid { best = candidate }
    if is_valid or batch == 1 { done += entries.size } else { batch /= 2 }
  }

  best
}

// Returns the lower triangle of the table's inverse, once its diagonal is lifted by a few times
// what it lacks. That says how fast raising each entry raises the determinant, and so above all the
// lowest variances. `lift` is a guess at what it lacks, which is corrected for the next call.
fn lifted_inverse(candidate: DecimalTable, edit lift: F64) -> Matrix {
  while lift > 0.01 and validity.root(candidate, lift / 2.0) is not none { lift /= 2.0 }
  loop {
    is_enough = validity.root(candidate, lift) is not none
    if is_enough and validity.root(candidate, 2.0 * lift) is some(lower) {
      return roots.inverse(lower)
    }

    lift *= 2.0
  }
}
