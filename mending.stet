// Finds a valid table of decimals near a restored table.
//
// Rounding each entry separately can give a close hedge a negative variance. Then some entries have
// to be further off than their nearest decimals. Finding the best choice is a hard problem, so this
// searches for a good one, and validity.stet decides what's valid. All distances are in steps.

import ./carrying
import ./decimals { DecimalTable, Places }
import ./grouping { Groups }
import ./matrix { Matrix }
import ./packed { PackedTable }
import ./roots
import ./unrounded { Unrounded }
import ./validity

// Each round of a search costs the cube of the number of series, and more of them gain little.
const rounds = 64

// In one round, the hardest push moves an entry by this much. More would overshoot.
const stride = 0.5

// A search over this many groups takes a few milliseconds.
const few_groups = 64

// Returns the nearest decimals if they're a valid table, and otherwise a valid one near them. That
// may have fewer places, since a search with fewer can do better.
pub fn valid_near(restored: PackedTable, places: Places) -> DecimalTable {
  claim validity.is_valid(result)
  claim result.size() == restored.size() and result.places <= places
  claim if validity.is_valid(DecimalTable.nearest(restored, places)) {
    identical(result, DecimalTable.nearest(restored, places))
  }

  // It's the closest of what the searches with up to this many places find.
  claim searched(restored, result.places) returns _
  claim identical(result, searched(restored, result.places))
  claim no_search_beats(result.scaled_distance_from(restored), restored, 1, places)

  nearest = DecimalTable.nearest(restored, places)
  if validity.is_valid(nearest) {
    proof no_search_beats_nearest(restored, places)
    return nearest
  }

  var best = searched(restored, places)
  for fewer in reverse 1..places {
    // The best so far is as close as any search with more places than these.
    invariant best.places <= places
    invariant no_search_beats(best.scaled_distance_from(restored), restored, fewer, places)

    // Nothing with this many places, or fewer, is closer than their nearest decimals.
    proof no_search_beats_nearest(restored, fewer)
    least = best.scaled_distance_from(restored)
    if least <= DecimalTable.nearest(restored, fewer).scaled_distance_from(restored) { break }

    rival = searched(restored, fewer)
    if rival.scaled_distance_from(restored) < least { best = rival }
  }

  best
}

spec fn no_search_beats(least: Int, restored: PackedTable, fewest: Int, most: Int) -> Bool {
  every places: Places {
    if fewest <= places <= most
        and searched(restored, places) returns found
        and found.scaled_distance_from(restored) returns other {
      least <= other
    }
  }
}

proof fn no_search_beats_nearest(restored: PackedTable, most: Places) {
  spec nearest = DecimalTable.nearest(restored, most)

  claim no_search_beats(nearest.scaled_distance_from(restored), restored, 1, most)

  prove every places: Places {
    if places <= most
        and searched(restored, places) returns found
        and found.scaled_distance_from(restored) returns other {
      nearest.scaled_distance_from(restored) <= other
    }
  } by {
    if places <= most and searched(restored, places) returns found {
      decimals.nearest_is_closest(restored, most, found)
    }
  }
}

// Returns a valid table with just this many places.
fn searched(restored: PackedTable, places: Places) -> DecimalTable {
  claim validity.is_valid(result)
  claim result.size() == restored.size() and result.places == places
  claim if validity.is_valid(DecimalTable.nearest(restored, places)) {
    identical(result, DecimalTable.nearest(restored, places))
  }

  nearest = DecimalTable.nearest(restored, places)
  if validity.is_valid(nearest) { return nearest }

  wanted = Unrounded.of(restored, places)
  put_back(or_with_shared_rows(with_moved_entries(wanted), wanted), nearest)
}

// Returns the closest valid table that shrinking or pushing finds.
fn with_moved_entries(wanted: Unrounded) -> DecimalTable {
  claim validity.is_valid(result) and wanted.has_shape_of(result)

  fallback = shrunk(wanted, :ignored)
  found = pushed(wanted, wanted.steps_to(fallback)) else fallback
  carried = shrunk(wanted, :carried)
  if wanted.steps_to(carried) < wanted.steps_to(found) { carried } else { found }
}

// Nearly pegged series leave each other no room for rounding, unless they're rounded alike. This
// tries ever wider groups of them, and returns the closest valid table that it has seen.
fn or_with_shared_rows(take found: DecimalTable, wanted: Unrounded) -> DecimalTable {
  proved require validity.is_valid(found) and wanted.has_shape_of(found)

  claim validity.is_valid(result) and wanted.has_shape_of(result)

  rows = wanted.rows()
  var best = found, width = 0.25, last_tried = rows.size, last_searched = rows.size

  // A group's row is at least half of the group's width from some series' own.
  while width < 2.0 * wanted.steps_to(best) {
    width *= 1.5
    groups = Groups.new(rows, width)
    if groups.count == last_tried { continue }
    last_tried = groups.count

    middles = groups.middles(rows, wanted.places)
    var shared = middles.rounded()
    if not validity.is_valid(shared) {
      // Each search is a quarter smaller than the last, so together they cost less than the first.
      if groups.count > max(last_searched * 3 / 4, few_groups) { continue }
      last_searched = groups.count
      shared = with_moved_entries(middles)
    }

    candidate = groups.expanded(shared)
    if wanted.steps_to(candidate) < wanted.steps_to(best) and validity.is_valid(candidate) {
      best = candidate
    }
  }

  best
}

// Whether the errors of rounding some entries are made up for in the others.
type Errors = ignored | carried

// Shrinking every correlation gives each series some variation of its own, until there's more of
// that than rounding can take away. It can't fail, as it would end with unrelated series.
fn shrunk(wanted: Unrounded, errors: Errors) -> DecimalTable {
  claim validity.is_valid(result) and wanted.has_shape_of(result)

  (size, places) = (wanted.size(), wanted.places)
  var loss = 0.25
  loop {
    share = max(1.0 - loss / wanted.one(), 0.0)
    rounded: DecimalTable? = match errors {
      :ignored => DecimalTable.round_each(size, places, (i, j) => share * wanted.below[i][j])
      :carried => carrying.rounded(size, places, (i, j) => share * wanted.below[i][j])
    }

    if rounded is some(candidate) and validity.is_valid(candidate) { return candidate }
    loss *= 1.25
  }
}

// Pushes the entries the way that raises the lowest variances, and lets them reach a little further
// from what's wanted in each round. Small pushes add up until they change how an entry is rounded.
// Returns none if the reach grows to `limit` first.
fn pushed(wanted: Unrounded, limit: F64) -> DecimalTable? {
  claim if result is some(found) { validity.is_valid(found) and wanted.has_shape_of(found) }

  one = wanted.one()
  var candidate = wanted.rounded(), moving = copy wanted.below, lift = 1.0
  for round in 0..rounds {
    reach = 0.5 * (2.0 * limit).pow(F64(round + 1) / F64(rounds + 1))
    pushes = pushes_from(lifted_inverse(candidate, edit lift))

    // Only the entries that have room to move set the pace.
    var hardest = 0.0
    for i, entries in candidate.below {
      for j, entry in entries {
        next = F64(entry) + 1.0.copysign(pushes[i][j])
        if (next - wanted.below[i][j]).abs() <= reach { hardest = max(hardest, pushes[i][j].abs()) }
      }
    }

    if hardest == 0.0 { continue }
    for i, edit entries in moving {
      for j, edit entry in entries {
        // Anything between these is rounded to a correlation that's within reach.
        low = max((wanted.below[i][j] - reach).ceil(), -one) - 0.49
        high = min((wanted.below[i][j] + reach).floor(), one) + 0.49
        entry = (entry + stride * pushes[i][j] / hardest).clamp(low, high)
      }
    }

    candidate = DecimalTable.round_each(wanted.size(), wanted.places, (i, j) => moving[i][j])
    if validity.is_valid(candidate) { return candidate }
  }

  none
}

// A step in one entry multiplies the determinant by (1 ± slope)² less the product of two entries
// on the inverse's diagonal. Unless that's above 1 it's only noise, so the entry isn't pushed.
fn pushes_from(slopes: Matrix) -> Matrix {
  List.filled_by(slopes.size, i => List.filled_by(i, j => {
    least = (1.0 + slopes[i][i] * slopes[j][j]).sqrt() - 1.0
    max(slopes[i][j].abs() - least, 0.0).copysign(slopes[i][j])
  }))
}

// Puts entries back to their nearest decimals where the table stays valid. Those that do the least
// good go first, in batches that are halved whenever one is refused.
fn put_back(take found: DecimalTable, nearest: DecimalTable) -> DecimalTable {
  proved require validity.is_valid(found)

  claim validity.is_valid(result)
    and result.size() == found.size()
    and result.places == found.places

  var best = found, lift = 1.0, moved = List<(Size, Size)>()
  for i, entries in nearest.below {
    for j, entry in entries {
      if best.entry(i, j) != entry { moved.push((i, j)) }
    }
  }

  slopes = lifted_inverse(best, edit lift)
  moved.sort_by(((i, j)) => slopes[i][j] * F64(best.entry(i, j) - nearest.entry(i, j)))

  var done = 0, batch = moved.size
  for _ in 0..rounds {
    if done == moved.size { break }

    entries = moved[done..].first_items(batch)
    var candidate = copy best
    for (i, j) in entries { candidate.set(i, j, nearest.entry(i, j)) }
    is_valid = validity.is_valid(candidate)
    if is_valid { best = candidate }
    if is_valid or batch == 1 { done += entries.size } else { batch /= 2 }
  }

  best
}

// Returns the lower triangle of the table's inverse, once its diagonal is lifted by a few times
// what it lacks. That says how fast raising each entry raises the determinant, and so above all the
// lowest variances. `lift` is a guess at what it lacks, which is corrected for the next call.
fn lifted_inverse(candidate: DecimalTable, edit lift: F64) -> Matrix {
  while lift > 0.01 and validity.root(candidate, lift / 2.0) is not none { lift /= 2.0 }
  loop {
    is_enough = validity.root(candidate, lift) is not none
    if is_enough and validity.root(candidate, 2.0 * lift) is some(lower) {
      return roots.inverse(lower)
    }

    lift *= 2.0
  }
}
