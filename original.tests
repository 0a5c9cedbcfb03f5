fn pair(correlation: F64) -> Table {
  Table.new(["brent", "bunker"], [[1.0, correlation], [correlation, 1.0]])
}

fn holding(brent: F64, bunker: F64) -> Exposure {
  Exposure { name: "fuel", amounts: [("bunker", bunker), ("brent", brent)] }
}

test "risks, worked by hand" {
  expect pair(0.0).risk(holding(3.0, 4.0)) == 5.0
  expect pair(1.0).risk(holding(3.0, 4.0)) == 7.0
  expect pair(1.0).risk(holding(3.0, -3.0)) == 0.0
  expect pair(0.5).risk(holding(8.0, -3.0)) == 7.0
  expect pair(0.5).risk(Exposure { name: "nothing", amounts: [] }) == 0.0
}

test "two amounts for one series are added" {
  twice = Exposure { name: "twice", amounts: [("brent", 1.0), ("bunker", 4.0), ("brent", 2.0)] }
  expect pair(0.0).risk(twice) == 5.0
}

test "amounts whose squares don't fit in a float still have the right risk" {
  scale = 1.0.ldexp(each(-1000, 1000))
  expect pair(0.0).risk(holding(3.0 * scale, 4.0 * scale)) == 5.0 * scale
}

test "an exposure needs known series and finite amounts" {
  gold = Exposure { name: "gold", amounts: [("gold", 1.0)] }
  expect pair(0.0).risk(gold) fails :unknown_series("gold")
  expect pair(0.0).risk(holding(1.0, each(F64.nan(), F64.infinity()))) fails :bad_amount("bunker")
}

test "a table that isn't made of correlations is refused" {
  expect pair(each(1.01, -1.01, F64.nan(), F64.infinity())) fails :bad_correlation(
    "brent",
    "bunker",
  )
  expect Table.new(["a"], [[0.9]]) fails :bad_correlation("a", "a")
  expect Table.new(["a", "b"], [[1.0, 0.5], [0.4, 1.0]]) fails :not_symmetric("a", "b")
  expect Table.new(["a", "a"], [[1.0, 0.5], [0.5, 1.0]]) fails :repeated_name("a")
  expect Table.new(["a", "b"], [[1.0, 0.5], [0.5]]) fails :wrong_size
  expect Table.new(["a", "b"], [[1.0, 0.5]]) fails :wrong_size
}

test "an estimator's rounding errors are accepted" {
  expect Table.new(["a", "b"], [[0.9999999999999998, 0.3], [0.30000000000000004, 1.0]]) succeeds
}

test "an entry may be off by 1e-6, and no more" {
  (off, is_accepted) = each((0.9e-6, true), (1.1e-6, false))
  rows: List<List<F64>> = each(
    [[1.0 + off, 0.3], [0.3, 1.0]],
    [[1.0, 0.3], [0.3, 1.0 - off]],
    [[1.0, -1.0 - off], [-1.0 - off, 1.0]],
    [[1.0, 0.3 + off], [0.3, 1.0]],
  )

  if is_accepted {
    expect Table.new(["a", "b"], rows) succeeds
  } else {
    expect Table.new(["a", "b"], rows) fails _
  }
}

test "an impossible table is accepted, but has no risk where its variance is negative" {
  impossible = Table.new(["a", "b", "c"], [[1.0, 0.9, 0.9], [0.9, 1.0, 0.6], [0.9, 0.6, 1.0]])
  spread = Exposure { name: "spread", amounts: [("a", -1.8), ("b", 1.0), ("c", 1.0)] }
  expect impossible.risk(spread) fails :negative_variance("spread")
}

test "a perfect hedge has no risk, even if rounding makes its variance negative" {
  expect pair(1.0000000000000002).risk(holding(1.0, -1.0)) == 0.0
}

test "a risk that doesn't fit in a float is refused" {
  expect pair(1.0).risk(holding(1e308, 1e308)) fails :risk_overflows
}
