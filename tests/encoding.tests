import corrpack { Exposure, Table, Tolerance, encode }
import ./plain
import ./requests { everyday }
import ./tables { excerpt }
import ./trips { round_trip }
import ../samples/market { Market, with_peg }

type Series = Int where 1 <= it <= 12
type Window = Int where 1 <= it <= 30
type Digits = Int where 0 <= it <= 5

// A window that's shorter than the number of series gives a singular table.
test "any market can be encoded" (
  size: Series,
  window: Window,
  seed: u8,
  risk: Digits,
  entry: Digits,
) {
  market = Market.new(size, window, seed)
  tolerance = Tolerance { risk: 0.1.powi(risk), correlation: 0.1.powi(entry), risk_floor: 1_000.0 }
  _ = round_trip(market.names, market.rows(), market.exposures(6, seed), tolerance)
}

test "tables of no series, one series and unrelated series come back exactly" {
  size = each(0, 1, 5)
  names = List.filled_by(size, row => "s{row}")
  rows = List.filled_by(size, i => List.filled_by(size, j => if i == j { 1.0 } else { 0.0 }))
  everything = Exposure { name: "all", amounts: names.map(name => (name, 3.0)) }
  _ = round_trip(names, rows, [everything], Tolerance { risk: 0.0, correlation: 0.0 })
}

test "a tolerance that can't be met is reported" {
  source = Table.new(["a", "b"], [[1.0, 0.1], [0.1, 1.0]])
  both = Exposure { name: "both", amounts: [("a", 1.0), ("b", 1.0)] }
  expect encode(source, [both], Tolerance { ..everyday, risk: 1e-14 }) fails :risk_missed("both")
  exact = Tolerance { ..everyday, correlation: 0.0 }
  expect encode(source, [both], exact) fails :correlation_missed("a", "b")
}

test "a bad request is reported" {
  source = Market.new(3).correlations()
  gold = Exposure { name: "gold", amounts: [("gold", 1.0)] }
  expect encode(source, [gold], everyday) fails :unknown_series("gold")
  expect encode(source, [], Tolerance { ..everyday, risk: F64.nan() }) fails :bad_tolerance
}

test "a table that rounding made impossible comes back valid" {
  names: List<Text> = ["a", "b", "c"]
  rows: List<List<F64>> = [[1.0, 0.9, 0.9], [0.9, 1.0, 0.6], [0.9, 0.6, 1.0]]
  spread = Exposure { name: "spread", amounts: [("a", -1.8), ("b", 1.0), ("c", 1.0)] }
  expect plain.variance(names, rows, spread) < 0.0

  source = Table.new(names, rows)
  expect plain.variance(names, encode(source, [], everyday).restored.rows(), spread) >= 0.0
  expect encode(source, [spread], everyday) fails :negative_variance("spread")
}

test "a noisy market takes a few factors, and under a byte for each correlation" {
  market = Market.new(48)
  exposures = market.exposures(24)
  expect round_trip(market.names, market.rows(), exposures, everyday).bytes.size < 48 * 47 / 2
  expect encode(market.correlations(), exposures, everyday).restored.factor_count() <= 11
}

test "a table that's made of two factors takes only a few, even at a tight tolerance" {
  names = List.filled_by(24, row => "s{row}")
  vectors = List.filled_by(24, row => (0.5 + F64(row) / 100.0, 0.5 * F64(row).sin()))
  rows = List.filled_by(24, i => List.filled_by(24, j => {
    if i == j { 1.0 } else { vectors[i].0 * vectors[j].0 + vectors[i].1 * vectors[j].1 }
  }))

  tight = Tolerance { risk: 1e-5, correlation: 1e-5 }
  _ = round_trip(names, rows, [], tight)
  expect encode(Table.new(names, rows), [], tight).restored.factor_count() <= 3
}

test "a singular table whose entries were rounded is mended, within about their rounding" (
  seed: u8,
) {
  market = Market.new(16, 8, seed)
  rows = market.rows().map(row => row.map(entry => entry.round_to(2)))
  _ = round_trip(market.names, rows, [], Tolerance { risk: 0.01, correlation: 0.02 })
}

test "a perfect hedge between pegged series keeps a risk of exactly 0" (seed: u8) {
  sign = each(1.0, -1.0)
  market = Market.new(6, 250, seed)
  names = market.names + ["pegged"]
  (_, with_copy) = excerpt(market, [0, 1, 2, 3, 4, 5, 4])
  rows = with_peg(with_copy, 4, 6, sign)

  hedge = Exposure { name: "peg", amounts: [(names[4], 5e6), ("pegged", -sign * 5e6)] }
  _ = round_trip(names, rows, market.exposures(3) + [hedge], everyday)
}

test "a table whose halves differ by rounding is held to their mean" {
  source = Table.new(["a", "b"], [[1.0, 0.3000004], [0.2999996, 1.0]])
  restored = encode(source, [], Tolerance { risk: 0.0, correlation: 1e-7 }).restored
  expect restored.entry(0, 1).is_near(0.3, 1e-7)
}
