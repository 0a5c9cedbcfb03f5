import ./original { Table }

const half = unit / 2

fn table_of(lists: [List<Loading>]) -> PackedTable {
  names = Names.new(List.filled_by(lists.size, row => "s{row}"))
  PackedTable.of(names, lists.map(list => Vector.of(list) else Vector.zero()))
}

test "a table, worked by hand" {
  packed = table_of([[unit], [half, half], [0, -half], []])
  expect packed.factor_count() == 2
  expect packed.rows()
    == [[1.0, 0.5, 0.0, 0.0], [0.5, 1.0, -0.25, 0.0], [0.0, -0.25, 1.0, 0.0], [0.0, 0.0, 0.0, 1.0]]
  expect packed.correlation("s2", "s1") == -0.25
  expect packed.correlation("s2", "gold") is none
  expect packed.risk(Exposure { name: "hedge", amounts: [("s1", -3.0), ("s0", 8.0)] }) == 7.0
  expect packed.risk_by_row([8.0, -3.0, 0.0, 0.0]) == 7.0
  expect packed.risk_by_row([8.0, -3.0]) fails :wrong_size
  expect packed.risk_by_row([8.0, F64.nan(), 0.0, 0.0]) fails :bad_amount("s1")
}

test "a vector may be as long as 1, and no longer" {
  expect Vector.of([half, half, half, -half]) is not none
  expect Vector.of([half, half, half, -half, 1]) is none
}

// Four loadings of this size are never too long for a vector.
type Small = i32 where -half <= it <= half

test "the risk from the vectors is the risk of the written-out table" (
  rows: List<([Small; 4], i16)>,
) {
  packed = table_of(rows.map(row => row.0.map(loading => Loading(loading))))
  amounts = List.filled_by(rows.size, row => ("s{row}", F64(rows[row].1)))
  exposure = Exposure { name: "any", amounts }

  // This sums the entries exactly, and would fail on a negative variance.
  expected = Table.new(packed.names(), packed.rows()).risk(exposure)
  expect packed.risk(exposure).is_near(expected, 1e-8)
}

test "finite amounts give a finite risk of at least 0" (amounts: [F64; 3]) {
  if not amounts.all(amount => amount.is_finite()) { return }

  // A risk is at most the sum of the amounts' sizes, so that of their quarters can't overflow.
  packed = table_of([[unit], [-unit], [half, half]])
  risk = packed.risk_by_row(amounts.map(amount => amount / 4.0))
  expect risk.is_finite() and risk >= 0.0
}

test "a risk that doesn't fit in a float is refused" {
  expect table_of([[unit], [-unit]]).risk_by_row([1e308, -1e308]) fails :risk_overflows
}
