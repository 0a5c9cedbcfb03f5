// How far off the text is, when its entries have to be moved.

import corrpack { PackedTable, to_csv }
import ../samples/spreadsheet
import ./room { names_for, table_of }
import ./tables { restore }

// Each series is a point on a circle, and the two curves start an angle of 1 apart.
fn two_curves(months: Size, angle_per_month: F64) -> PackedTable {
  angles = List.filled_by(2 * months, at => angle_per_month * F64(at % months) + F64(at / months))
  restore(names_for(angles.size), table_of(angles.size, (i, j) => (angles[i] - angles[j]).cos()))
}

fn expect_footnote_never_rises(restored: PackedTable) {
  footnotes = List.filled_by(9, at => to_csv(restored, at + 1).footnote)
  expect footnotes.reversed().is_sorted()
}

test "the footnote of two forward curves never rises with more decimals" {
  (months, angle_per_month) = each((60, 0.0002), (24, 0.0005))
  expect_footnote_never_rises(two_curves(months, angle_per_month))
}

test "two forward curves are within 0.02 with two decimals" {
  (months, angle_per_month) = each((60, 0.0002), (24, 0.0005))
  spreadsheet.check(two_curves(months, angle_per_month), 2, 0.02)
}
