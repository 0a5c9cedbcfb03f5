import ./original { Table }

const half = unit / 2

fn table_of(lists: [List<Loading>], guarantee: ValidGuarantee? = none) -> PackedTable {
  names = Names.new(List.filled_by(lists.size, row => "s{row}"))
  PackedTable.of(names, lists.map(list => Vector.of(list) else Vector.zero()), guarantee)
}

test "a table, worked by hand" {
  packed = table_of([[unit], [half, half], [0, -half], []])
  expect packed.factor_count() == 2
  expect packed.rows()
    == [[1.0, 0.5, 0.0, 0.0], [0.5, 1.0, -0.25, 0.0], [0.0, -0.25, 1.0, 0.0], [0.0, 0.0, 0.0, 1.0]]
  expect packed.correlation("s2", "s1") == -0.25
  expect packed.correlation("s2", "gold") is none
  expect packed.risk(Exposure { name: "hedge", amounts: [("s1", -3.0), ("s0", 8.0)] }) == 7.0
  expect packed.risk_by_row([8.0, -3.0, 0.0, 0.0]) == 7.0
  expect packed.risk_by_row([8.0, -3.0]) fails :wrong_size
  expect packed.risk_by_row([8.0, F64.nan(), 0.0, 0.0]) fails :bad_amount("s1")
}

test "a vector may be as long as 1, and no longer" {
  expect Vector.of([half, half, half, -half]) is not none
  expect Vector.of([half, half, half, -half, 1]) is none
}

// Four loadings of this size are never too long for a vector.
type Small = i32 where -half <= it <= half

test "the risk from the vectors is the risk of the written-out table" (
  rows: List<([Small; 4], i16)>,
) {
  packed = table_of(rows.map(row => row.0.map(loading => Loading(loading))))
  amounts = List.filled_by(rows.size, row => ("s{row}", F64(rows[row].1)))
  exposure = Exposure { name: "any", amounts }

  // This sums the entries exactly, and would fail on a negative variance.
  expected = Table.new(packed.names(), packed.rows()).risk(exposure)
  expect packed.risk(exposure).is_near(expected, 1e-8)
}

test "finite amounts give a finite risk of at least 0" (amounts: [F64; 3]) {
  if not amounts.all(amount => amount.is_finite()) { return }

  // A risk is at most the sum of the amounts' sizes, so that of their quarters can't overflow.
  packed = table_of([[unit], [-unit], [half, half]])
  risk = packed.risk_by_row(amounts.map(amount => amount / 4.0))
  expect risk.is_finite() and risk >= 0.0
}

test "a risk that doesn't fit in a float is refused" {
  expect table_of([[unit], [-unit]]).risk_by_row([1e308, -1e308]) fails :risk_overflows
}

// The hedge's risk is 5, as its series are unrelated, and so is its size.
test "each end of a range comes from the share or the floor, whichever reaches further" {
  (share, floor, low, high) = each(
    (0.25, 0.0, 4.0, 20.0 / 3.0),
    (0.25, 0.3, 3.5, 20.0 / 3.0),
    (0.25, 0.5, 2.5, 7.5),
    (0.25, 2.0, 0.0, 15.0),
  )
  packed = table_of([[unit], [0, half]], Guarantee { share, floor })
  scale = each(1.0, 1e-300, 1e300)
  hedge = Exposure { name: "hedge", amounts: [("s1", -4.0 * scale), ("s0", 3.0 * scale)] }
  range = packed.risk_range(hedge)
  expect max(low - 5e-6, 0.0) * scale <= range.low <= low * scale
  expect high * scale <= range.high <= (high + 5e-6) * scale
  expect packed.risk_range_by_row([3.0 * scale, -4.0 * scale]) == range
}

test "a range is refused just when the risk is, and otherwise holds it" (
  amounts: List<F64>,
  floor: u16,
) {
  packed = table_of([[unit], [-unit]], Guarantee { share: 0.05, floor: F64(floor) })
  by_row = each(amounts[..], amounts.first_items(2))
  risk = packed.risk_by_row(by_row) catch problem {
    _ = packed.risk_range_by_row(by_row) catch same {
      expect same == problem
      return
    }

    panic("the range wasn't refused")
  }

  range = packed.risk_range_by_row(by_row)
  expect 0.0 <= range.low <= risk <= range.high
}

test "ranges at the edge of what a float holds" {
  packed = table_of([[unit], [unit]], Guarantee { share: 0.5, floor: 0.001 })
  expect packed.risk_range_by_row([1e308, 1e308]) fails :risk_overflows
  expect packed.risk_range_by_row([1.5e308, 0.0]).high == F64.infinity()

  // This one's size is too large for a float, and its range isn't.
  expect packed.risk_range_by_row([1.5e308, -1.5e308]).high.is_near(2.1213e305, 1e301)
}

test "a table with no guarantee gives no range" {
  expect table_of([[unit]]).risk_range(Exposure { name: "none", amounts: [] }) fails :no_guarantee
  expect table_of([[unit]]).risk_range_by_row([1.0]) fails :no_guarantee
}
