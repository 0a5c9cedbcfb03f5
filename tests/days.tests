import corrpack { PackedTable, Table, Tolerance, decode, encode, needs_yesterday }
import ./events { Event, Setting, expect_each_day_kept }
import ./plain
import ./requests { everyday }
import ./tables { excerpt }
import ../samples/market { Market }

test "an unchanged table reuses every vector, in any order" {
  market = Market.new(24)
  exposures = market.exposures(9)
  monday = encode(market.correlations(), exposures, everyday).restored
  stride = each(1, 7)
  (names, rows) = excerpt(market, List.filled_by(24, row => row * stride % 24))
  tuesday = encode(Table.new(names, rows), exposures, everyday, monday)
  expect needs_yesterday(tuesday.bytes) and tuesday.bytes.size < 50

  restored = decode(tuesday.bytes, monday)
  expect restored.names() == names
  for a in names {
    for b in names {
      expect restored.correlation(a, b) == monday.correlation(a, b)
    }
  }
}

test "when one series changes, the others keep their vectors" {
  market = Market.new(24)
  monday = encode(market.correlations(), [], everyday).restored
  var rows = monday.rows()
  for other in 1..24 {
    rows[0][other] *= 0.7
    rows[other][0] *= 0.7
  }

  tuesday = encode(Table.new(market.names, rows), [], everyday, monday).restored
  plain.expect_promises(tuesday, market.names, rows, [], everyday)
  for i in 1..24 {
    for j in 1..24 { expect tuesday.entry(i, j) == monday.entry(i, j) }
  }
}

test "over many days, errors don't build up, vectors stay short and days stay small" {
  var market = Market.new(18, 60)
  exposures = market.exposures(6)
  first = encode(market.correlations(), exposures, everyday)
  var yesterday = first.restored, total_size = 0
  for _ in 0..120 {
    market.next_day()
    bytes = encode(market.correlations(), exposures, everyday, yesterday).bytes
    yesterday = decode(bytes, yesterday)
    plain.expect_promises(yesterday, market.names, market.rows(), exposures, everyday)
    total_size += bytes.size
  }

  expect yesterday.factor_count() <= first.restored.factor_count() + 2
  expect total_size / 120 < first.bytes.size / 4
}

test "a table with none of yesterday's series stands alone" {
  monday = encode(Market.new(6).correlations(), [], everyday).restored
  tuesday = encode(Table.new(["tin", "zinc"], [[1.0, 0.5], [0.5, 1.0]]), [], everyday, monday)
  expect not needs_yesterday(tuesday.bytes)
  expect decode(tuesday.bytes).names() == ["tin", "zinc"]
}

test "a table stands alone if undoing yesterday's vectors would take more bytes" {
  market = Market.new(12)
  fine = Tolerance { risk: 0.0, correlation: 1e-5 }
  monday = encode(market.correlations(), [], fine).restored
  rows = List.filled_by(12, i => List.filled_by(12, j => if i == j { 1.0 } else { 0.0 }))
  expect not needs_yesterday(
    encode(
      Table.new(market.names, rows),
      [],
      Tolerance { risk: 0.0, correlation: 0.01 },
      monday,
    ).bytes
  )
}

test "a skipped day is noticed" {
  var market = Market.new(12, 20), last = List<u8>()
  var days: List<PackedTable> = [PackedTable.empty()]
  for day in 0..3 {
    encoded = encode(market.correlations(), [], everyday, days[day])
    days.push(encoded.restored)
    last = encoded.bytes
    market.next_day()
  }

  expect decode(last, days[2]) succeeds
  expect decode(last, days[1]) fails :wrong_yesterday
  expect decode(last) fails :wrong_yesterday
}

type Events = List<Event> where it.size <= 10

test "the promises hold on each day, whatever changes between days" (events: Events, seed: u8) {
  setting = Setting {
    market_size: 16,
    window: 20,
    first_series: 6,
    books: 3,
    first_tolerance: everyday,
  }

  expect_each_day_kept(setting, events, seed, _ => Tolerance { risk: 1e-4, correlation: 1e-3 })
}

type Digits = Int where 1 <= it <= 6

test "yesterday's table is kept whenever it's still within tolerance" (seed: u8, digits: Digits) {
  market = Market.new(10, each(4, 11), seed)
  exposures = market.exposures(12, seed)
  tolerance = Tolerance {
    risk: 0.1.powi(digits),
    correlation: 0.1.powi(digits),
    risk_floor: 1_000.0,
  }

  monday = encode(market.correlations(), exposures, tolerance).restored
  tuesday = encode(market.correlations(), exposures, tolerance, monday)
  expect tuesday.restored.rows() == monday.rows() and tuesday.bytes.size < 30
}

fn three_alike(correlation: F64) -> Table {
  rows = List.filled_by(3, i => List.filled_by(3, j => if i == j { 1.0 } else { correlation }))
  Table.new(["a", "b", "c"], rows)
}

// No valid table has three correlations below -0.5, so nothing is closer than yesterday's.
test "yesterday's table is kept even if it's only just within tolerance" {
  monday = encode(three_alike(-0.5), [], Tolerance { risk: 0.0, correlation: 1e-4 }).restored
  expect encode(three_alike(-0.597), [], everyday, monday).restored.rows() == monday.rows()
}
