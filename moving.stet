// Tries the ways to make a table valid by moving its entries, and keeps the closest.

import ./decimals { DecimalTable }
import ./pushing { pushed }
import ./shrinking { shrunk }
import ./unrounded { Unrounded }
import ./validity

pub fn with_moved_entries(wanted: Unrounded) -> DecimalTable {
  claim validity.is_valid(result) and wanted.has_shape_of(result)

  // Pushing may find nothing, and is only worth trying while it's closer than shrinking.
  fallback = shrunk(wanted, :ignored)
  found = pushed(wanted, wanted.steps_to(fallback)) else fallback
  carried = shrunk(wanted, :carried)
  if wanted.steps_to(carried) < wanted.steps_to(found) { carried } else { found }
}
