// A made-up market of freight rates, fuels and currencies, for the tests, the demo and the
// benchmark. Its tables are estimated from a window of daily moves, so they're as noisy as real
// ones, and each day's is close to the one before.

import corrpack { Exposure, Table }
import math
import random

const sectors = ["freight", "fuel", "currency"]

// Each series follows the whole market, its sector and one of these regions.
const regions = 4

pub type Market {
  pub readonly names: List<Text>,
  sensitivities: List<[F64; 3]>,
  moves: List<List<F64>>,  // Each series' daily moves, oldest first.
  rng: random.Rng,
}

pub fn Market.new(size: Size, window: Size = 250, seed: Int = 1) -> Market {
  var rng = random.new(seed)
  names = List.filled_by(size, row => "{sectors[row % sectors.size]}-{row / sectors.size}")
  sensitivities =
    List.filled_by(size, _ => [1.5 * rng.float() - 0.3, 0.5 + 2.0 * rng.float(), rng.normal()])

  var market = Market { names, sensitivities, moves: List.filled(size, List<F64>()), rng }
  for _ in 0..window { market.add_moves() }
  market
}

pub fn Market.next_day(edit self) {
  @add_moves()
  for edit moves in @moves { _ = moves.remove(0) }
}

fn Market.add_moves(edit self) {
  whole = @rng.normal()
  by_sector = sectors.map(_ => @rng.normal())
  by_region = List.filled_by(regions, _ => @rng.normal())
  for row, to in @sensitivities {
    common =
      to[0] * whole + to[1] * by_sector[row % sectors.size] + to[2] * by_region[row % regions]
    @moves[row].push(common + @rng.normal())
  }
}

pub fn Market.rows(self) -> List<List<F64>> {
  directions = @moves.map(moves => {
    length = math.dot(moves, moves).sqrt()
    moves.map(move => move / length)
  })

  directions.map(a => directions.map(b => math.dot(a, b)))
}

pub fn Market.correlations(self) -> Table { Table.new(@names, @rows()) }

// Returns a mix of hedges within a sector, books of a few series, and books of every series.
pub fn Market.exposures(self, count: Size, seed: Int = 1) -> List<Exposure> {
  var rng = random.new(seed)
  List.filled_by(count, number => {
    if number % 3 == 0 {
      row = rng.below(@names.size)
      amounts = [(@names[row], 1e6), (@names[(row + sectors.size) % @names.size], -9e5)]
      return Exposure { name: "hedge {number}", amounts }
    }

    held = if number % 3 == 1 { rng.sample(@names, min(8, @names.size)) } else { copy @names }
    Exposure { name: "book {number}", amounts: held.map(name => (name, 1e5 * rng.normal())) }
  })
}

// Pegs one series to another in a table's rows. With a sign of -1, it moves the opposite way.
pub fn with_peg(
  take rows: List<List<F64>>,
  leader: Size,
  follower: Size,
  sign: F64 = 1.0,
) -> List<List<F64>> {
  // A market's diagonal may be a hair off 1, and the peg's correlation is copied from it.
  rows[leader][leader] = 1.0
  for edit row in rows { row[follower] = sign * row[leader] }
  rows[follower] = rows[leader].map(entry => sign * entry)
  rows
}
