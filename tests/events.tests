// Archives a run of days, with one event before each, and holds every day to all of its limits.

import corrpack { Exposure, PackedTable, Tolerance }
import random
import ./requests { everyday }
import ./tables { excerpt }
import ./trips { round_trip }
import ../samples/market { Market }

pub type Event = quiet_day | add_series | drop_series | reorder | new_market | tighten | loosen

pub data Setting {
  market_size: Size,  // This has to leave a series for each event to add.
  window: Size,
  first_series: Size,
  books: Size,  // How many samples are drawn for each day.
  first_tolerance: Tolerance,
}

// `:tighten` changes to the tolerance that `tighter` gives, and `:loosen` to the everyday one.
pub fn expect_each_day_kept(
  setting: Setting,
  events: [Event],
  seed: Int,
  tighter: fn(edit random.Rng) -> Tolerance,
) {
  var rng = random.new(seed), market = Market.new(setting.market_size, setting.window, seed)
  var series = List.filled_by(setting.first_series, row => Int(row)), next_series = series.size
  var tolerance = setting.first_tolerance, yesterday = PackedTable.empty()
  for event in events {
    match event {
      :quiet_day => market.next_day()
      :add_series => {
        series.insert(rng.below(series.size + 1), next_series)
        next_series += 1
      }
      :drop_series => if not series.is_empty() { _ = series.remove(rng.below(series.size)) }
      :reorder => rng.shuffle(edit series)
      :new_market => market = Market.new(setting.market_size, setting.window, rng.below(1_000))
      :tighten => tolerance = tighter(edit rng)
      :loosen => tolerance = everyday
    }

    (names, rows) = excerpt(market, series)
    books = List.filled_by(setting.books, number => Exposure {
      name: "book {number}",
      amounts: names.map(name => (name, rng.normal())),
    })

    yesterday = round_trip(names, rows, books, tolerance, yesterday).restored
  }
}
