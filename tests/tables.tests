// Tables that several tests start from.

import corrpack { PackedTable, Table, Tolerance, decode, encode }
import math
import random
import ../samples/market { Market }

pub fn names_for(size: Size) -> List<Text> { List.filled_by(size, row => "s{row}") }

pub fn table_of(size: Size, entry: fn(Int, Int) -> F64) -> List<List<F64>> {
  List.filled_by(size, i => List.filled_by(size, j => if i == j { 1.0 } else { entry(i, j) }))
}

pub fn correlations_of(vectors: [List<F64>]) -> List<List<F64>> {
  lengths = vectors.map(vector => math.dot(vector, vector).sqrt())
  table_of(vectors.size, (i, j) => math.dot(vectors[i], vectors[j]) / (lengths[i] * lengths[j]))
}

// Two series that have the same correlation with brent.
pub fn pair_and_brent(a: Str, b: Str, between: F64, with_brent: F64 = 0.3) -> Table {
  Table.new(
    [a, b, "brent"],
    [[1.0, between, with_brent], [between, 1.0, with_brent], [with_brent, with_brent, 1.0]],
  )
}

// The market's table for just these series, in this order.
pub fn excerpt(market: Market, series: [Int]) -> (List<Text>, List<List<F64>>) {
  rows = market.rows()
  (series.map(i => market.names[i]), series.map(i => series.map(j => rows[i][j])))
}

// Returns a valid table in which about half of the rows closely follow the one before, and those
// rows.
pub fn with_followers(size: Size, edit rng: random.Rng) -> (List<List<F64>>, List<Int>) {
  rank = rng.between(2, size + 2)
  closeness = 0.1.pow(1.0 + 2.0 * rng.float())
  var vectors = List<List<F64>>(), followers = List<Int>()
  for row in 0..size {
    if row > 0 and rng.below(2) == 0 {
      vectors.push(vectors[row - 1].map(loading => loading + closeness * rng.normal()))
      followers.push(row)
    } else {
      vectors.push(List.filled_by(rank, _ => rng.normal()))
    }
  }

  (correlations_of(vectors), followers)
}

pub fn restore(names: [Text], rows: [List<F64>], correlation: F64 = 1e-6) -> PackedTable {
  decode(encode(Table.new(names, rows), [], Tolerance { risk: 0.0, correlation }).bytes)
}

// With fewer factors than series, it has perfect hedges. A small scatter makes near pegs.
pub fn with_hedges(size: Size, factors: Size, scatter: F64, edit rng: random.Rng) -> PackedTable {
  vectors = List.filled_by(size, _ => {
    vector = List.filled_by(factors, at => rng.normal() * if at == 0 { 1.0 } else { scatter })
    length = math.dot(vector, vector).sqrt()
    vector.map(loading => loading / length)
  })

  restore(names_for(size), table_of(size, (i, j) => math.dot(vectors[i], vectors[j])))
}
