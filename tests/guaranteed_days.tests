import corrpack { Guarantee, PackedTable, Table, Tolerance, decode, encode, needs_yesterday }
import random
import ./events { Event, Setting, expect_each_day_kept }
import ./ports { between_ports, expect_ports_guaranteed, ports }
import ./requests { everyday, guaranteed }
import ./tables { excerpt }
import ../samples/market { Market }

test "each day has just the guarantee that was asked for that day" {
  monday = encode(ports(), [], everyday)
  tuesday = encode(ports(), [], guaranteed, monday.restored)
  wednesday = encode(ports(), [], everyday, tuesday.restored)
  expect needs_yesterday(tuesday.bytes) and needs_yesterday(wednesday.bytes)

  first = decode(monday.bytes)
  second = decode(tuesday.bytes, first)
  third = decode(wednesday.bytes, second)
  expect_ports_guaranteed(second)
  for day in [first, third] {
    expect day.guarantee() is none
    expect day.risk_range(between_ports()) fails :no_guarantee
  }

  expect monday.bytes[2] == 1 and wednesday.bytes[2] == 1
}

test "an unchanged table keeps its vectors under the same guarantee" {
  source = Market.new(24).correlations()
  monday = encode(source, [], guaranteed).restored
  tuesday = encode(source, [], guaranteed, monday)
  expect tuesday.restored.rows() == monday.rows() and tuesday.bytes.size < 50
}

test "a market of 60 series averages well under 2 KB a day, in any order" {
  var market = Market.new(60), rng = random.new(1), series = List.filled_by(60, row => row)
  var yesterday = PackedTable.empty(), total_size = 0
  exposures = market.exposures(60)
  is_shuffled = each(false, true)
  for _ in 0..5 {
    if is_shuffled { rng.shuffle(edit series) }
    (names, rows) = excerpt(market, series)
    bytes = encode(Table.new(names, rows), exposures, guaranteed, yesterday).bytes
    yesterday = decode(bytes, yesterday)
    total_size += bytes.size
    market.next_day()
  }

  expect total_size / 5 < 1_200
}

type Events = List<Event> where it.size <= 5

// With a window of 6 days, the table turns singular as series are added.
test "each day's guarantee holds, whatever changes between days" (events: Events, seed: u8) {
  setting = Setting {
    market_size: 10,
    window: 6,
    first_series: 5,
    books: 1,
    first_tolerance: guaranteed,
  }

  expect_each_day_kept(setting, events, seed, rng => {
    share = 0.1.pow(0.1 + 2.9 * rng.float())
    Tolerance { ..everyday, guarantee: Guarantee { share, floor: 0.1.pow(3.0 * rng.float()) } }
  })
}
