import ./cholesky
import ./exposure { Exposure }
import ./samples/market { Market }
import ./tolerance { Tolerance }

fn levels(market: Market, exposures: [Exposure], tolerance: Tolerance) -> List<Int> {
  original = market.correlations()
  bases = List.filled(original.size(), Vector.zero())
  goal = Goal.new(original, exposures, tolerance)
  round(goal, cholesky.exact_vectors(original), bases).0.map(change => Int(change.level))
}

test "the series in a sample exposure get finer steps than the others" {
  market = Market.new(12)
  hedge = Exposure { name: "hedge", amounts: [(market.names[4], 1.0), (market.names[7], -1.0)] }
  found = levels(market, [hedge], Tolerance { risk: 1e-5, correlation: 0.1 })
  for row, level in found {
    if row == 4 or row == 7 { expect level <= 16 } else { expect level >= 20 }
  }
}

test "a series that nothing depends on isn't stored at all" {
  market = Market.new(6)
  expect levels(market, [], Tolerance { risk: 0.0, correlation: 2.0 }) == [26; 6]
}

test "any direction of length 1 can be rounded at the finest level" (loadings: List<i16>) {
  floats = loadings.map(loading => F64(loading))
  length = math.dot(floats, floats).sqrt()
  if length == 0.0 { return }
  expect round_at(0, floats.map(loading => loading / length), Vector.zero()) is not none
}

test "each part of a split factor brings a correlation about a digit closer" (
  loadings: [[i16; 4]; 3],
) {
  vectors = loadings.map(whole => {
    floats = whole.map(loading => F64(loading))
    length = max(math.dot(floats, floats).sqrt(), 30_000.0)
    floats.map(loading => loading / length)
  })

  (parts, error) = each((3, 1e-9), (6, 1e-12))
  split = split_finely(Directions { factors: 4, vectors }, parts)
  expect at_finest(split).vectors == split.vectors
  for i, a in vectors {
    for j, b in vectors {
      expect math.dot(split.vectors[i], split.vectors[j]).is_near(math.dot(a, b), error)
    }
  }
}
