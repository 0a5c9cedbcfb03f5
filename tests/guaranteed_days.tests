import corrpack { Exposure, Guarantee, PackedTable, Table, decode, encode, needs_yesterday }
import random
import ./ports { between_ports, expect_ports_guaranteed, ports }
import ./requests { everyday, guaranteed }
import ./tables { excerpt }
import ./trips { round_trip }
import ../samples/market { Market }

test "each day has just the guarantee that was asked for that day" {
  monday = encode(ports(), [], everyday)
  tuesday = encode(ports(), [], guaranteed, monday.restored)
  wednesday = encode(ports(), [], everyday, tuesday.restored)
  expect needs_yesterday(tuesday.bytes) and needs_yesterday(wednesday.bytes)

  first = decode(monday.bytes)
  second = decode(tuesday.bytes, first)
  third = decode(wednesday.bytes, second)
  expect_ports_guaranteed(second)
  for day in [first, third] {
    expect day.guarantee() is none
    expect day.risk_range(between_ports()) fails :no_guarantee
  }

  expect monday.bytes[2] == 1 and wednesday.bytes[2] == 1
}

test "an unchanged table keeps its vectors under the same guarantee" {
  source = Market.new(24).correlations()
  monday = encode(source, [], guaranteed).restored
  tuesday = encode(source, [], guaranteed, monday)
  expect tuesday.restored.rows() == monday.rows() and tuesday.bytes.size < 50
}

test "a market of 60 series averages well under 2 KB a day, in any order" {
  var market = Market.new(60), rng = random.new(1), series = List.filled_by(60, row => row)
  var yesterday = PackedTable.empty(), total_size = 0
  exposures = market.exposures(60)
  is_shuffled = each(false, true)
  for _ in 0..5 {
    if is_shuffled { rng.shuffle(edit series) }
    (names, rows) = excerpt(market, series)
    bytes = encode(Table.new(names, rows), exposures, guaranteed, yesterday).bytes
    yesterday = decode(bytes, yesterday)
    total_size += bytes.size
    market.next_day()
  }

  expect total_size / 5 < 1_200
}

type Event =
  | quiet_day
  | add_series
  | drop_series
  | reorder
  | new_market
  | new_guarantee
  | drop_guarantee

type Events = List<Event> where it.size <= 5

// With a window of 6 days, the table turns singular as series are added.
test "each day's guarantee holds, whatever changes between days" (events: Events, seed: u8) {
  var rng = random.new(seed), market = Market.new(10, 6, seed), tolerance = guaranteed
  var series: List<Int> = [0, 1, 2, 3, 4], next_series = 5, yesterday = PackedTable.empty()
  for event in events {
    match event {
      :quiet_day => market.next_day()
      :add_series => {
        series.insert(rng.below(series.size + 1), next_series)
        next_series += 1
      }
      :drop_series => _ = series.remove(rng.below(series.size))
      :reorder => rng.shuffle(edit series)
      :new_market => market = Market.new(10, 6, rng.below(1_000))
      :new_guarantee => {
        tolerance.guarantee = Guarantee {
          share: 0.1.pow(0.1 + 2.9 * rng.float()),
          floor: 0.1.pow(3.0 * rng.float()),
        }
      }
      :drop_guarantee => tolerance = everyday
    }

    (names, rows) = excerpt(market, series)
    book = Exposure { name: "book", amounts: names.map(name => (name, rng.normal())) }
    yesterday = round_trip(names, rows, [book], tolerance, yesterday).restored
  }
}
