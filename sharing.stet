// Looks for a closer text in which nearly pegged series share one row. They leave each other no
// room for rounding, unless they're rounded alike.

import ./decimals { DecimalTable }
import ./grouping { Groups }
import ./moving { with_moved_entries }
import ./unrounded { Unrounded }
import ./validity

// A search over this many groups takes a few milliseconds.
const few_groups = 64

// Tries ever wider groups, and returns the closest valid table that it has seen.
pub fn or_with_shared_rows(take found: DecimalTable, wanted: Unrounded) -> DecimalTable {
  proved require validity.is_valid(found) and wanted.has_shape_of(found)

  claim validity.is_valid(result) and wanted.has_shape_of(result)

  rows = wanted.rows()
  var best = found, width = 0.25, last_tried = rows.size, last_searched = rows.size

  // A group's row is at least half of the group's width from some series' own.
  while width < 2.0 * wanted.steps_to(best) {
    width *= 1.5
    groups = Groups.new(rows, width)
    if groups.count == last_tried { continue }
    last_tried = groups.count

    middles = groups.middles(rows, wanted.places)
    var shared = middles.rounded()
    if not validity.is_valid(shared) {
      // Each search is a quarter smaller than the last, so together they cost less than the first.
      if groups.count > max(last_searched * 3 / 4, few_groups) { continue }
      last_searched = groups.count
      shared = with_moved_entries(middles)
    }

    candidate = groups.expanded(shared)
    if wanted.steps_to(candidate) < wanted.steps_to(best) and validity.is_valid(candidate) {
      best = candidate
    }
  }

  best
}
