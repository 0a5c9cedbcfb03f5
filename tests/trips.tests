// Encodes a table, and holds what its bytes decode to against every limit.

import corrpack { Encoded, Exposure, PackedTable, Table, Tolerance, decode, encode, verify }
import ./plain
import ./tables { names_for }
import ./worst

// Returns the bytes, and the table that was decoded from them.
pub fn round_trip(
  names: [Text],
  rows: [List<F64>],
  exposures: [Exposure],
  tolerance: Tolerance,
  yesterday: PackedTable = PackedTable.empty(),
) -> Encoded {
  source = Table.new(names, rows)
  encoded = encode(source, exposures, tolerance, yesterday)
  restored = decode(encoded.bytes, yesterday)
  expect restored.rows() == encoded.restored.rows()
  plain.expect_promises(restored, names, rows, exposures, tolerance)
  expect restored.guarantee() == tolerance.guarantee
  expect verify(restored, source, exposures, tolerance) succeeds
  if tolerance.guarantee is some(guarantee) { worst.expect_guarantee(guarantee, restored, rows) }
  Encoded { bytes: encoded.bytes, restored }
}

// A round trip for series that are named s0, s1 and so on.
pub fn expect_success(rows: [List<F64>], exposures: [Exposure], tolerance: Tolerance) {
  _ = round_trip(names_for(rows.size), rows, exposures, tolerance)
}
