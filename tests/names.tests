// Names are compared byte for byte.

import corrpack { Table, decode, encode, needs_yesterday }
import ./requests { exactly }

const rows: List<List<F64>> = [[1.0, 0.25], [0.25, 1.0]]

fn monday() -> Table { Table.new(["Brent", "brent"], rows) }

test "names that differ only in case are different series" {
  restored = decode(encode(monday(), [], exactly).bytes)
  expect restored.names() == ["Brent", "brent"] and restored.correlation("Brent", "brent") == 0.25
  expect restored.row_of("Brent") == 0 and restored.row_of("brent") == 1
  expect restored.row_of("BRENT") is none
}

test "a series whose name changes in case, or gains a space, is a new one" {
  yesterday = encode(monday(), [], exactly).restored
  bytes = encode(Table.new(["BRENT", "Brent "], rows), [], exactly, yesterday).bytes
  expect not needs_yesterday(bytes)

  restored = decode(bytes)
  expect restored.names() == ["BRENT", "Brent "] and restored.correlation("BRENT", "Brent ") == 0.25
}
