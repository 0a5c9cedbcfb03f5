fn pair(correlation: F64) -> Table {
  Table.new(["brent", "bunker"], [[1.0, correlation], [correlation, 1.0]])
}

fn holding(brent: F64, bunker: F64) -> Exposure {
  Exposure { name: "fuel", amounts: [("bunker", bunker), ("brent", brent)] }
}

test "risks, worked by hand" {
  expect pair(0.0).risk(holding(3.0, 4.0)) == 5.0
  expect pair(1.0).risk(holding(3.0, 4.0)) == 7.0
  expect pair(1.0).risk(holding(3.0, -3.0)) == 0.0
  expect pair(0.5).risk(holding(8.0, -3.0)) == 7.0
  expect pair(0.5).risk(Exposure { name: "nothing", amounts: [] }) == 0.0
}

test "two amounts for one series are added" {
  twice = Exposure { name: "twice", amounts: [("brent", 1.0), ("bunker", 4.0), ("brent", 2.0)] }
  expect pair(0.0).risk(twice) == 5.0
}

test "amounts whose squares don't fit in a float still have the right risk" {
  scale = 1.0.ldexp(each(-1000, 1000))
  expect pair(0.0).risk(holding(3.0 * scale, 4.0 * scale)) == 5.0 * scale
}

test "an exposure needs known series and finite amounts" {
  gold = Exposure { name: "gold", amounts: [("gold", 1.0)] }
  expect pair(0.0).risk(gold) fails :unknown_series("gold")
  expect pair(0.0).risk(holding(1.0, each(F64.nan(), F64.infinity()))) fails :bad_amount("bunker")
}

test "a table that isn't made of correlations is refused" {
  expect pair(each(1.01, -1.01, F64.nan(), F64.infinity())) fails :bad_correlation(
    "brent",
    "bunker",
  )
  expect Table.new(["a"], [[0.9]]) fails :bad_correlation("a", "a")
  expect Table.new(["a", "b"], [[1.0, 0.5], [0.4, 1.0]]) fails :not_symmetric("a", "b")
  expect Table.new(["a", "a"], [[1.0, 0.5], [0.5, 1.0]]) fails :repeated_name("a")
  expect Table.new(["a", "b"], [[1.0, 0.5], [0.5]]) fails :wrong_size
  expect Table.new(["a", "b"], [[1.0, 0.5]]) fails :wrong_size
}

test "an estimator's rounding errors are accepted" {
  expect Table.new(["a", "b"], [[0.9999999999999998, 0.3], [0.30000000000000004, 1.0]]) succeeds
}

test "an entry may be off by 1e-6, and no more" {
  (off, is_accepted) = each((0.9e-6, true), (1.1e-6, false))
  rows: List<List<F64>> = each(
    [[1.0 + off, 0.3], [0.3, 1.0]],
    [[1.0, 0.3], [0.3, 1.0 - off]],
    [[1.0, -1.0 - off], [-1.0 - off, 1.0]],
    [[1.0, 0.3 + off], [0.3, 1.0]],
  )

  if is_accepted {
    expect Table.new(["a", "b"], rows) succeeds
  } else {
    expect Table.new(["a", "b"], rows) fails _
  }
}

test "an impossible table is accepted, but has no risk where its variance is negative" {
  impossible = Table.new(["a", "b", "c"], [[1.0, 0.9, 0.9], [0.9, 1.0, 0.6], [0.9, 0.6, 1.0]])
  spread = Exposure { name: "spread", amounts: [("a", -1.8), ("b", 1.0), ("c", 1.0)] }
  expect impossible.risk(spread) fails :negative_variance("spread")
}

test "a perfect hedge has no risk, even if rounding makes its variance negative" {
  expect pair(1.0000000000000002).risk(holding(1.0, -1.0)) == 0.0
}

test "a risk that doesn't fit in a float is refused" {
  expect pair(1.0).risk(holding(1e308, 1e308)) fails :risk_overflows
}

// The three amounts add up to 3, so errors of 1e-6 could explain a variance of -9e-6.
test "a negative variance counts as 0 only if rounding in the entries could explain it" {
  all = Exposure { name: "all", amounts: [("a", 1.0), ("b", 1.0), ("c", 1.0)] }
  (variance, is_explained) = each((-8e-6, true), (-10e-6, false))
  entry = (variance - 3.0) / 6.0
  source =
    Table.new(["a", "b", "c"], [[1.0, entry, entry], [entry, 1.0, entry], [entry, entry, 1.0]])
  if is_explained {
    expect source.risk(all) == 0.0
  } else {
    expect source.risk(all) fails :negative_variance("all")
  }
}

test "a nearly perfect hedge's risk keeps all of its digits" {
  correlation = 1.0 - 1e-13
  expected = 0.7 * (2.0 * (1.0 - correlation)).sqrt()
  expect pair(correlation).risk(holding(0.7, -0.7)).is_near(expected, 1e-12 * expected)
}
