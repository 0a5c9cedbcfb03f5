// Makes a table valid by shrinking every correlation.
//
// That gives each series some variation of its own, until there's more of it than rounding can take
// away. It can't fail, as it would end with unrelated series.

import ./carrying
import ./decimals { DecimalTable }
import ./unrounded { Unrounded }
import ./validity

// Whether the errors of rounding some entries are made up for in the others.
pub type Errors = ignored | carried

// Returns the first valid table, as it shrinks more and more.
pub fn shrunk(wanted: Unrounded, errors: Errors) -> DecimalTable {
  claim validity.is_valid(result) and wanted.has_shape_of(result)

  (size, places) = (wanted.size(), wanted.places)
  var loss = 0.25
  loop {
    share = max(1.0 - loss / wanted.one(), 0.0)
    rounded: DecimalTable? = match errors {
      :ignored => DecimalTable.round_each(size, places, (i, j) => share * wanted.below[i][j])
      :carried => carrying.rounded(size, places, (i, j) => share * wanted.below[i][j])
    }

    if rounded is some(candidate) and validity.is_valid(candidate) { return candidate }
    loss *= 1.25
  }
}
