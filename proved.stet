// Rules about several calls, in terms of just what a caller passes in and gets back.

import ./corrpack { Exposure, PackedTable, Table, Tolerance, decode, encode, to_csv }
import ./decimals { Places }
import ./mending
import ./packed { unit_squared }

// From the caller's lists to the decoded table, each pair of names keeps its own correlation.
pub proof fn names_keep_their_correlation(
  names: [Text],
  rows: [List<F64>],
  exposures: [Exposure],
  limits: Tolerance,
  yesterday: PackedTable,
  i: Size,
  j: Size,
) {
  require j < i < names.size

  claim if Table.new(names, rows) returns source
      and encode(source, exposures, limits, yesterday) returns encoded {
    restored = decode(encoded.bytes, yesterday)
    given = (rows[i][j] + rows[j][i]) / 2.0
    restored.correlation(names[i], names[j]) is some(found)
      and restored.correlation(names[j], names[i]) == found
      and (found - given).abs() <= limits.correlation
  }

  if Table.new(names, rows) returns source
      and encode(source, exposures, limits, yesterday) returns encoded {
    packed.is_symmetric_with_ones(encoded.restored, i, j)
  }
}

// Asking for more decimals never gives a larger footnote.
pub proof fn more_decimals_are_no_further_off(restored: PackedTable, fewer: Int, more: Int) {
  require fewer <= more

  claim if to_csv(restored, fewer) returns coarse and to_csv(restored, more) returns fine {
    fine.footnote <= coarse.footnote
  }

  if 1 <= fewer and more <= 9 {
    near = mending.valid_near(restored, Places(more)).scaled_distance_from(restored)
    far = mending.valid_near(restored, Places(fewer)).scaled_distance_from(restored)
    prove near <= far
    prove F64(near) <= F64(far)
    prove F64(near) / F64(unit_squared) <= F64(far) / F64(unit_squared)
  }
}
