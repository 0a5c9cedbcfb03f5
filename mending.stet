// Finds a valid table of decimals near a restored table.
//
// Rounding each entry separately can give a close hedge a negative variance. Then some entries have
// to be further off than their nearest decimals. Finding the best choice is a hard problem, so this
// searches for a good one, and validity.stet decides what's valid. All distances are in steps.

import ./carrying
import ./decimals { DecimalTable, Places, steps_in_one }
import ./grouping { Groups }
import ./matrix { Matrix }
import ./packed { PackedTable }
import ./roots
import ./validity

// Each round of a search costs the cube of the number of series, and more of them gain little.
const rounds = 64

// In one round, the hardest push moves an entry by this much. More would overshoot.
const stride = 0.5

// A search over this many groups takes a few milliseconds.
const few_groups = 64

// Returns the nearest decimals if they're a valid table, and otherwise a valid one near them. That
// may have fewer places, since a search with fewer can do better.
pub fn valid_near(restored: PackedTable, places: Places) -> DecimalTable {
  claim validity.is_valid(result)
  claim result.size() == restored.size() and result.places <= places
  claim if validity.is_valid(DecimalTable.nearest(restored, places)) {
    identical(result, DecimalTable.nearest(restored, places))
  }

  // It's the closest of what the searches with up to this many places find.
  claim searched(restored, result.places) returns _
  claim identical(result, searched(restored, result.places))
  claim no_search_beats(result.scaled_distance_from(restored), restored, 1, places)

  nearest = DecimalTable.nearest(restored, places)
  if validity.is_valid(nearest) {
    proof no_search_beats_nearest(restored, places)
    return nearest
  }

  var best = searched(restored, places)
  for fewer in reverse 1..places {
    // The best so far is as close as any search with more places than these.
    invariant best.places <= places
    invariant no_search_beats(best.scaled_distance_from(restored), restored, fewer, places)

    // Nothing with this many places, or fewer, is closer than their nearest decimals.
    proof no_search_beats_nearest(restored, fewer)
    least = best.scaled_distance_from(restored)
    if least <= DecimalTable.nearest(restored, fewer).scaled_distance_from(restored) { break }

    rival = searched(restored, fewer)
    if rival.scaled_distance_from(restored) < least { best = rival }
  }

  best
}

spec fn no_search_beats(least: Int, restored: PackedTable, fewest: Int, most: Int) -> Bool {
  every places: Places {
    if fewest <= places <= most
        and searched(restored, places) returns found
        and found.scaled_distance_from(restored) returns other {
      least <= other
    }
  }
}

proof fn no_search_beats_nearest(restored: PackedTable, most: Places) {
  spec nearest = DecimalTable.nearest(restored, most)

  claim no_search_beats(nearest.scaled_distance_from(restored), restored, 1, most)

  prove every places: Places {
    if places <= most
        and searched(restored, places) returns found
        and found.scaled_distance_from(restored) returns other {
      nearest.scaled_distance_from(restored) <= other
    }
  } by {
    if places <= most and searched(restored, places) returns found {
      decimals.nearest_is_closest(restored, most, found)
    }
  }
}

// Returns a valid table with just this many places.
fn searched(restored: PackedTable, places: Places) -> DecimalTable {
  claim validity.is_valid(result)
  claim result.size() == restored.size() and result.places == places
  claim if validity.is_valid(DecimalTable.nearest(restored, places)) {
    identical(result, DecimalTable.nearest(restored, places))
  }

  nearest = DecimalTable.nearest(restored, places)
  if validity.is_valid(nearest) { return nearest }

  one = F64(nearest.one())
  rows = restored.rows().map(row => row.map(entry => entry * one))
  aims = List.filled_by(rows.size, i => copy rows[i][..i])
  put_back(or_with_shared_rows(mended(aims, places), rows), nearest)
}

// Returns a valid table near the aims, which are the lower triangle of a table.
fn mended(aims: Matrix, places: Places) -> DecimalTable {
  claim validity.is_valid(result) and result.size() == aims.size and result.places == places

  fallback = shrunk(aims, places, :separately)
  found = pushed(aims, places, distance(fallback, aims)) else fallback
  carried = shrunk(aims, places, :carrying_errors)
  if distance(carried, aims) < distance(found, aims) { carried } else { found }
}

// Nearly pegged series leave each other no room for rounding, unless they're rounded alike. This
// tries ever wider groups of them, and returns the closest valid table that it has seen.
fn or_with_shared_rows(take found: DecimalTable, rows: Matrix) -> DecimalTable {
  proved require validity.is_valid(found) and found.size() == rows.size

  claim validity.is_valid(result) and result.size() == rows.size and result.places == found.places

  places = found.places
  var best = found, width = 0.25, last_tried = rows.size, last_mended = rows.size

  // A group's row is at least half of the group's width from some series' own.
  while width < 2.0 * distance(best, rows) {
    width *= 1.5
    groups = Groups.new(rows, width)
    if groups.count == last_tried { continue }
    last_tried = groups.count

    aims = groups.middles(rows)
    var shared = round_each(aims.size, places, (i, j) => aims[i][j])
    if not validity.is_valid(shared) {
      // Each search is a quarter smaller than the last, so together they cost less than the first.
      if groups.count > max(last_mended * 3 / 4, few_groups) { continue }
      last_mended = groups.count
      shared = mended(aims, places)
    }

    candidate = groups.expanded(shared)
    if distance(candidate, rows) < distance(best, rows) and validity.is_valid(candidate) {
      best = candidate
    }
  }

  best
}

fn distance(candidate: DecimalTable, aims: Matrix) -> F64 {
  var most = 0.0
  for i, entries in candidate.below {
    for j, entry in entries { most = max(most, (F64(entry) - aims[i][j]).abs()) }
  }

  most
}

fn round_each(size: Size, places: Places, steps: fn(Size, Size) -> F64) -> DecimalTable {
  DecimalTable.new(size, places, (i, j) => steps(i, j).round().to_int() else panic("it's finite"))
}

type Rounding = separately | carrying_errors

// Shrinking every correlation gives each series some variation of its own, until there's more of
// that than rounding can take away. It can't fail, as it would end with unrelated series.
fn shrunk(aims: Matrix, places: Places, rounding: Rounding) -> DecimalTable {
  claim validity.is_valid(result) and result.size() == aims.size and result.places == places

  var loss = 0.25
  loop {
    share = max(1.0 - loss / F64(steps_in_one(places)), 0.0)
    rounded: DecimalTable? = match rounding {
      :separately => round_each(aims.size, places, (i, j) => share * aims[i][j])
      :carrying_errors => carrying.rounded(aims.size, places, (i, j) => share * aims[i][j])
    }

    if rounded is some(candidate) and validity.is_valid(candidate) { return candidate }
    loss *= 1.25
  }
}

// Pushes the entries the way that raises the lowest variances, and lets them reach a little further
// from their aims in each round. Small pushes add up until they change how an entry is rounded.
// Returns none if the reach grows to `limit` first.
fn pushed(aims: Matrix, places: Places, limit: F64) -> DecimalTable? {
  claim if result is some(found) {
    validity.is_valid(found) and found.size() == aims.size and found.places == places
  }

  one = F64(steps_in_one(places))
  var candidate = round_each(aims.size, places, (i, j) => aims[i][j])
  var unrounded = copy aims, lift = 1.0
  for round in 0..rounds {
    reach = 0.5 * (2.0 * limit).pow(F64(round + 1) / F64(rounds + 1))
    pushes = pushes_from(lifted_inverse(candidate, edit lift))

    // Only the entries that have room to move set the pace.
    var hardest = 0.0
    for i, entries in candidate.below {
      for j, entry in entries {
        next = F64(entry) + 1.0.copysign(pushes[i][j])
        if (next - aims[i][j]).abs() <= reach { hardest = max(hardest, pushes[i][j].abs()) }
      }
    }

    if hardest == 0.0 { continue }
    for i, edit entries in unrounded {
      for j, edit entry in entries {
        // Anything between these is rounded to a correlation that's within reach.
        low = max((aims[i][j] - reach).ceil(), -one) - 0.49
        high = min((aims[i][j] + reach).floor(), one) + 0.49
        entry = (entry + stride * pushes[i][j] / hardest).clamp(low, high)
      }
    }

    candidate = round_each(aims.size, places, (i, j) => unrounded[i][j])
    if validity.is_valid(candidate) { return candidate }
  }

  none
}

// A step in one entry multiplies the determinant by (1 ± slope)² less the product of two entries
// on the inverse's diagonal. Unless that's above 1 it's only noise, so the entry isn't pushed.
fn pushes_from(slopes: Matrix) -> Matrix {
  List.filled_by(slopes.size, i => List.filled_by(i, j => {
    least = (1.0 + slopes[i][i] * slopes[j][j]).sqrt() - 1.0
    max(slopes[i][j].abs() - least, 0.0).copysign(slopes[i][j])
  }))
}

// Puts entries back to their nearest decimals where the table stays valid. Those that do the least
// good go first, in batches that are halved whenever one is refused.
fn put_back(take found: DecimalTable, nearest: DecimalTable) -> DecimalTable {
  proved require validity.is_valid(found)

  claim validity.is_valid(result)
    and result.size() == found.size()
    and result.places == found.places

  var best = found, lift = 1.0, moved = List<(Size, Size)>()
  for i, entries in nearest.below {
    for j, entry in entries {
      if best.entry(i, j) != entry { moved.push((i, j)) }
    }
  }

  slopes = lifted_inverse(best, edit lift)
  moved.sort_by(((i, j)) => slopes[i][j] * F64(best.entry(i, j) - nearest.entry(i, j)))

  var done = 0, batch = moved.size
  for _ in 0..rounds {
    if done == moved.size { break }

    entries = moved[done..].first_items(batch)
    var candidate = copy best
    for (i, j) in entries { candidate.set(i, j, nearest.entry(i, j)) }
    is_valid = validity.is_valid(candidate)
    if is_valid { best = candidate }
    if is_valid or batch == 1 { done += entries.size } else { batch /= 2 }
  }

  best
}

// Returns the lower triangle of the table's inverse, once its diagonal is lifted by a few times
// what it lacks. That says how fast raising each entry raises the determinant, and so above all the
// lowest variances. `lift` is a guess at what it lacks, which is corrected for the next call.
fn lifted_inverse(candidate: DecimalTable, edit lift: F64) -> Matrix {
  while lift > 0.01 and validity.root(candidate, lift / 2.0) is not none { lift /= 2.0 }
  loop {
    is_enough = validity.root(candidate, lift) is not none
    if is_enough and validity.root(candidate, 2.0 * lift) is some(lower) {
      return roots.inverse(lower)
    }

    lift *= 2.0
  }
}
