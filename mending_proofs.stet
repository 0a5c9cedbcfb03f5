// Why `valid_near` can stop early, and still be the closest of all the searches.

part of mending

spec fn no_search_beats(least: Int, restored: PackedTable, fewest: Int, most: Int) -> Bool {
  every places: Places {
    if fewest <= places <= most
        and searched(restored, places) returns found
        and found.scaled_distance_from(restored) returns other {
      least <= other
    }
  }
}

proof fn no_search_beats_nearest(restored: PackedTable, most: Places) {
  spec nearest = DecimalTable.nearest(restored, most)

  claim no_search_beats(nearest.scaled_distance_from(restored), restored, 1, most)

  prove every places: Places {
    if places <= most
        and searched(restored, places) returns found
        and found.scaled_distance_from(restored) returns other {
      nearest.scaled_distance_from(restored) <= other
    }
  } by {
    if places <= most and searched(restored, places) returns found {
      decimals.nearest_is_closest(restored, most, found)
    }
  }
}
