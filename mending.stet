// Finds a valid table of decimals near a restored table.
//
// Rounding each entry separately can give a close hedge a negative variance. Then some entries have
// to be further off than their nearest decimals. Finding the best choice is a hard problem, so this
// searches for a good one, and validity.stet decides what's valid.

part mending_proofs

import ./decimals { DecimalTable, Places }
import ./moving { with_moved_entries }
import ./packed { PackedTable }
import ./pushing { put_back }
import ./sharing { or_with_shared_rows }
import ./unrounded { Unrounded }
import ./validity

// Returns the nearest decimals if they're a valid table, and otherwise a valid one near them. That
// may have fewer places, since a search with fewer can do better.
pub fn valid_near(restored: PackedTable, places: Places) -> DecimalTable {
  claim validity.is_valid(result)
  claim result.size() == restored.size() and result.places <= places
  claim if validity.is_valid(DecimalTable.nearest(restored, places)) {
    identical(result, DecimalTable.nearest(restored, places))
  }

  // It's the closest of what the searches with up to this many places find.
  claim searched(restored, result.places) returns _
  claim identical(result, searched(restored, result.places))
  claim no_search_beats(result.scaled_distance_from(restored), restored, 1, places)

  nearest = DecimalTable.nearest(restored, places)
  if validity.is_valid(nearest) {
    proof no_search_beats_nearest(restored, places)
    return nearest
  }

  // This is what `searched` would give, without checking the nearest decimals a second time.
  var best = mended(restored, nearest)
  for fewer in reverse 1..places {
    // The best so far is as close as any search with more places than these.
    invariant best.places <= places
    invariant no_search_beats(best.scaled_distance_from(restored), restored, fewer, places)

    // Nothing with this many places, or fewer, is closer than their nearest decimals.
    proof no_search_beats_nearest(restored, fewer)
    least = best.scaled_distance_from(restored)
    if least <= DecimalTable.nearest(restored, fewer).scaled_distance_from(restored) { break }

    rival = searched(restored, fewer)
    if rival.scaled_distance_from(restored) < least { best = rival }
  }

  best
}

// Returns a valid table with just this many places. The nearest decimals may be valid with fewer
// places where they aren't with more, so each count has its own check.
fn searched(restored: PackedTable, places: Places) -> DecimalTable {
  claim validity.is_valid(result)
  claim result.size() == restored.size() and result.places == places
  claim if validity.is_valid(DecimalTable.nearest(restored, places)) {
    identical(result, DecimalTable.nearest(restored, places))
  }

  nearest = DecimalTable.nearest(restored, places)
  if validity.is_valid(nearest) { nearest } else { mended(restored, nearest) }
}

// Returns a valid table to use in place of the nearest decimals.
fn mended(restored: PackedTable, nearest: DecimalTable) -> DecimalTable {
  claim validity.is_valid(result)
  claim result.size() == restored.size() and result.places == nearest.places

  wanted = Unrounded.of(restored, nearest.places)
  put_back(or_with_shared_rows(with_moved_entries(wanted), wanted), nearest)
}
