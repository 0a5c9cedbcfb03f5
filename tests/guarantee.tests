// Asking for a guarantee, and reading it back.

import corrpack { Exposure, Guarantee, Table, Tolerance, decode, encode, verify }
import ./ports { between_ports, expect_ports_guaranteed, ports }
import ./requests { everyday, guaranteed, spread, usual_guarantee }
import ./tables { pair_and_brent }
import ./trips { round_trip }
import ../samples/market { Market, with_peg }

test "a spread that wasn't a sample is lost without a guarantee, and kept with one" {
  expect encode(ports(), [], everyday).restored.risk(between_ports()) == 0.0
  expect_ports_guaranteed(decode(encode(ports(), [], guaranteed).bytes))
}

test "a range is worked out after the amounts for one series are added" {
  (floor, low, high) = each((0.001, 952.38, 1_052.63), (0.2, 800.0, 1_200.0))
  tolerance = Tolerance { ..guaranteed, guarantee: Guarantee { share: 0.05, floor } }
  restored = decode(encode(ports(), [], tolerance).bytes)
  range =
    restored.risk_range(Exposure { name: "oil", amounts: [("brent", 300.0), ("brent", 700.0)] })
  expect range.low.is_near(low, 0.005) and range.high.is_near(high, 0.005)
  expect restored.risk_range_by_row([0.0, 0.0, 1_000.0]) == range

  nothing = restored.risk_range(Exposure { name: "nothing", amounts: [] })
  expect nothing.low == 0.0 and nothing.high == 0.0
  expect restored.risk_range(spread("diesel", "brent")) fails :unknown_series("diesel")
}

test "a peg's hedge stays within the floor" {
  source = pair_and_brent("euro", "krone", each(1.0, 0.9999999999999999))
  restored = decode(encode(source, [], guaranteed).bytes)
  hedge = spread("euro", "krone")
  expect restored.risk(hedge) < 1_415.0
  range = restored.risk_range(hedge)
  expect range.low == 0.0 and source.risk(hedge) <= range.high
}

test "verify covers the guarantee that it's asked about, and no other" {
  restored = encode(ports(), [], guaranteed).restored
  expect verify(restored, ports(), [], guaranteed) succeeds
  expect verify(restored, ports(0.98), [], guaranteed) fails :guarantee_missed
  expect verify(restored, ports(0.98), [], Tolerance { risk: 0.01, correlation: 0.2 }) succeeds
}

test "a guarantee is only blamed when nothing else is in the way" {
  // No restored correlation is exactly 0.99.
  too_fine = Guarantee { share: 1e-18, floor: 0.0 }
  tolerance = Tolerance { ..guaranteed, guarantee: too_fine }
  expect encode(ports(), [between_ports()], tolerance) fails :guarantee_missed

  guarantee = each(too_fine, usual_guarantee)
  expect encode(ports(), [between_ports()], Tolerance {
    risk: 0.0,
    correlation: 0.1,
    guarantee,
  }) fails :risk_missed("spread")

  expect encode(ports(), [between_ports()], Tolerance {
    risk: 0.01,
    correlation: 0.0,
    guarantee,
  }) fails :correlation_missed(_, _)
}

test "guaranteed bytes are refused if any bit is flipped, or if they're cut short" {
  bytes = encode(ports(), [], guaranteed).bytes
  for bit in 0..8 * bytes.size {
    var flipped = copy bytes
    flipped[bit / 8] ^= u8(1) << (bit % 8)
    expect decode(flipped) fails _
  }

  for size in 0..bytes.size { expect decode(bytes[..size]) fails _ }
}

type Series = Int where 1 <= it <= 8
type Window = Int where 1 <= it <= 20
type Digits = Int where 0 <= it <= 3

// A window that's shorter than the number of series gives a singular table.
test "any market can be guaranteed" (
  size: Series,
  window: Window,
  seed: u8,
  share: Digits,
  floor: Digits,
) {
  market = Market.new(size, window, seed)
  guarantee = Guarantee { share: min(0.1.powi(share), 1.0.nextafter(0.0)), floor: 0.1.powi(floor) }
  tolerance = Tolerance { risk: 0.01, correlation: 0.1, risk_floor: 1_000.0, guarantee }
  _ = round_trip(market.names, market.rows(), market.exposures(3, seed), tolerance)
}

test "a table with no close hedge needs no floor" {
  market = Market.new(8)
  guarantee = Guarantee { share: each(0.5, 0.05, 1e-5), floor: 0.0 }
  _ = round_trip(market.names, market.rows(), [], Tolerance { ..guaranteed, guarantee })
}

test "a peg doesn't make the other series cost more" {
  market = Market.new(40)
  without_peg = encode(market.correlations(), [], guaranteed).bytes.size
  rows = with_peg(market.rows(), 0, 1)
  expect encode(Table.new(market.names, rows), [], guaranteed).bytes.size < without_peg * 11 / 10
}

type FineDigits = Int where 2 <= it <= 9

// The finest of these limits are only met by luck in the rounding, which a guarantee mustn't spoil.
test "samples that can be kept without a guarantee can be kept with one" (
  window: Window,
  seed: u8,
  risk: FineDigits,
  entry: FineDigits,
) {
  market = Market.new(6, window, seed)
  sign = each(1.0, -1.0)
  rows = with_peg(market.rows(), 0, 1, sign)
  peg = Exposure { name: "peg", amounts: [(market.names[0], 1e6), (market.names[1], -sign * 1e6)] }
  exposures = market.exposures(2, seed) + each([], [peg])
  others = Tolerance { risk: 0.1.powi(risk), correlation: 0.1.powi(entry) }
  _ = encode(Table.new(market.names, rows), exposures, others) catch _ { return }
  _ = round_trip(market.names, rows, exposures, Tolerance {
    ..others,
    guarantee: Guarantee { share: 0.001, floor: 0.001 },
  })
}

// In each table, two series differ by too little for Cholesky's method to see, and yet by enough to
// spoil the sample. In the first, b and c are pegged but disagree about a by 3e-10. Their vectors
// can then round apart, though their hedge has to keep a risk of exactly 0. In the second, a and b
// are all but pegged and disagree about c by 2e-8, and the sample lets b's entry move by only 6e-9.
test "samples are kept beside two series that are all but equal" {
  (first, second, between, amount, risk) = each(
    (0.9996404411165257, 0.99964044083455, 1.0, -1e6, 0.01),
    (0.999999999999998, -0.15614083349217034, -0.1561408541036371, 1e6, 3.3464370492357804e-9),
  )
  rows: List<List<F64>> = [[1.0, first, second], [first, 1.0, between], [second, between, 1.0]]
  pair = Exposure { name: "pair", amounts: [("c", 1e6), ("b", amount)] }
  guarantee = Guarantee { share: 0.001, floor: 0.001 }
  _ = round_trip(["a", "b", "c"], rows, [pair], Tolerance { risk, correlation: 0.1, guarantee })
}
