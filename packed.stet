// A correlation table that's stored as one direction vector for each series.
//
// A series is the sum of some shared factors, each times a loading, and of a variation of its own
// that brings its variance up to 1. So the correlation of two series is the dot product of their
// vectors, and a variance is a sum of squares. That holds for any vectors that are no longer than
// 1, however coarsely they were rounded.

part packed_proofs

import ./exposure { Exposure, Weights }
import ./guarantee { Guarantee, RiskRange, ValidGuarantee }
import ./names { Names }
import ./problem { Problem }

// Loadings are whole numbers of 1 / unit. This is the finest scale at which an F64 holds every dot
// product exactly, so that no rounding can make an entry invalid after all.
pub const unit = 1 << 26
pub const unit_squared = unit * unit

pub type Loading = i32 where -unit <= it <= unit

// Factors past the end of the list have a loading of 0.
pub type Vector { pub readonly loadings: List<Loading>, pub readonly length_squared: Int }
  where 0 <= length_squared <= unit_squared
  claim @length_squared == overlap(@loadings, @loadings, @loadings.size)

// The dot product over the first few factors.
pub spec fn overlap(a: [Loading], b: [Loading], factors: Int) -> Int {
  if factors <= 0 { return 0 }
  overlap(a, b, factors - 1) + loading_at(a, factors - 1) * loading_at(b, factors - 1)
}

pub spec fn loading_at(loadings: [Loading], factor: Int) -> Int {
  if 0 <= factor < loadings.size { loadings[factor] } else { 0 }
}

pub fn Vector.zero() -> Vector { Vector { loadings: [], length_squared: 0 } }

// Returns none if the vector is longer than 1.
pub fn Vector.of(take loadings: List<Loading>) -> Vector? {
  while loadings.last() == 0 { _ = loadings.pop() }

  var length_squared = 0
  for factor, loading in loadings {
    invariant length_squared == overlap(loadings, loadings, factor)

    length_squared += Int(loading) * loading
    if length_squared > unit_squared { return none }
  }

  Vector { loadings, length_squared }
}

pub fn Vector.at(self, factor: Size) -> Int {
  if factor < @loadings.size { @loadings[factor] } else { 0 }
}

// The share of a series' variance that no factor explains.
pub fn Vector.own_variance(self) -> F64 { F64(unit_squared - @length_squared) / F64(unit_squared) }

pub spec fn Vector.product(self, other: Vector) -> Int {
  overlap(@loadings, other.loadings, min(@loadings.size, other.loadings.size))
}

simd fn Vector.dot(self, other: Vector) -> Int {
  claim result == @product(other)

  var total = 0
  for factor in 0..min(@loadings.size, other.loadings.size) {
    invariant total == overlap(@loadings, other.loadings, factor)

    proof overlap_is_bounded(self, other, factor + 1)
    total += Int(@loadings[factor]) * other.loadings[factor]
  }

  total
}

pub fn factor_count(vectors: [Vector]) -> Size {
  claim every vector in vectors { vector.loadings.size <= result }

  var count: Size = 0
  for vector in vectors { count = max(count, vector.loadings.size) }
  count
}

pub type PackedTable {
  internal readonly series: Names,
  internal readonly vectors: List<Vector>,
  guaranteed: ValidGuarantee? = none,
} where vectors.size == series.list.size

internal fn PackedTable.of(
  take series: Names,
  take vectors: List<Vector>,
  guaranteed: ValidGuarantee? = none,
) -> PackedTable {
  require vectors.size == series.list.size

  PackedTable { series, vectors, guaranteed }
}

// A table with no series, which stands for yesterday's on the first day of an archive.
pub fn PackedTable.empty() -> PackedTable { PackedTable { series: Names.empty(), vectors: [] } }

pub fn PackedTable.names(self) -> [Text] { @series.list }

pub fn PackedTable.size(self) -> Size { @vectors.size }

pub fn PackedTable.row_of(self, name: Str) -> Size? { @series.row_of(name) }

// The guarantee that the table was encoded with, if any.
pub fn PackedTable.guarantee(self) -> Guarantee? { @guaranteed }

// The number of shared factors, which is the length of the longest list of loadings.
pub fn PackedTable.factor_count(self) -> Size { factor_count(@vectors) }

// A correlation, times unit_squared.
pub spec fn PackedTable.whole_entry(self, row: Int, column: Int) -> Int {
  require 0 <= row < @vectors.size, 0 <= column < @vectors.size

  claim -unit_squared <= result <= unit_squared

  a = @vectors[row]
  b = @vectors[column]
  proof overlap_is_bounded(a, b, min(a.loadings.size, b.loadings.size))
  if row == column { unit_squared } else { a.product(b) }
}

// The same, for code that can't afford to round.
internal fn PackedTable.scaled_entry(self, row: Size, column: Size) -> Int {
  require row < @size(), column < @size()

  claim result == @whole_entry(row, column)

  if row == column { unit_squared } else { @vectors[row].dot(@vectors[column]) }
}

pub fn PackedTable.entry(self, row: Size, column: Size) -> F64 {
  require row < @size(), column < @size()

  // Neither step rounds, since the number is at most 2^52 and the divisor is a power of two.
  claim identical(result, F64(@whole_entry(row, column)) / F64(unit_squared))

  F64(@scaled_entry(row, column)) / F64(unit_squared)
}

// Returns none if the table lacks either series.
pub fn PackedTable.correlation(self, a: Str, b: Str) -> F64? {
  claim (result is none) == not (@names().has(a) and @names().has(b))
  claim every row in 0..@size() {
    every column in 0..@size() {
      if @names()[row] == a and @names()[column] == b {
        result is some(found) and identical(found, @entry(row, column))
      }
    }
  }

  @entry(try @row_of(a), try @row_of(b))
}

// Writes out the whole table, in the order of `names`.
pub fn PackedTable.rows(self) -> List<List<F64>> {
  claim result.size == @size() and every entries in result { entries.size == @size() }
  claim every row in 0..@size() {
    every column in 0..@size() { identical(result[row][column], @entry(row, column)) }
  }

  List.filled_by(@size(), row => List.filled_by(@size(), column => @entry(row, column)))
}

// Returns the standard deviation of the exposure's gain, straight from the vectors.
pub fn PackedTable.risk(self, exposure: Exposure) -> F64 fails Problem {
  claim if succeeds { result >= 0.0 and result.is_finite() }

  weights = Weights.of(exposure, @series)
  weights.risk(@variance_of(weights))
}

// The same, for one amount for each series, in the order of `names`.
pub fn PackedTable.risk_by_row(self, amounts: [F64]) -> F64 fails Problem {
  claim if succeeds { result >= 0.0 and result.is_finite() }

  weights = Weights.by_row(amounts, @series)
  weights.risk(@variance_of(weights))
}

// Returns the range in which the exposure's risk lay in the original table.
pub fn PackedTable.risk_range(self, exposure: Exposure) -> RiskRange fails Problem {
  claim succeeds == (@guarantee() is not none and @risk(exposure) returns _)

  guarantee = @guaranteed else fail :no_guarantee
  weights = Weights.of(exposure, @series)
  guarantee.range(weights, @variance_of(weights))
}

// The same, for one amount for each series, in the order of `names`.
pub fn PackedTable.risk_range_by_row(self, amounts: [F64]) -> RiskRange fails Problem {
  claim succeeds == (@guarantee() is not none and @risk_by_row(amounts) returns _)

  guarantee = @guaranteed else fail :no_guarantee
  weights = Weights.by_row(amounts, @series)
  guarantee.range(weights, @variance_of(weights))
}

internal simd fn PackedTable.variance_of(self, weights: Weights) -> F64 {
  proved require every term in weights.terms { term.row < @vectors.size }

  // A NaN wouldn't meet this.
  claim result >= 0.0

  var totals = List.filled(@factor_count(), 0.0), variance = 0.0
  for term in weights.terms {
    invariant variance >= 0.0
    invariant every total in totals { not total.is_nan() }

    vector = @vectors[term.row]
    add_scaled(edit totals, vector.loadings, term.weight / F64(unit))
    variance += term.weight * term.weight * vector.own_variance()
  }

  for total in totals {
    invariant variance >= 0.0

    variance += total * total
  }

  variance
}

inline fn add_scaled(edit totals: [F64], loadings: [Loading], scale: F64) {
  require loadings.size <= totals.size
  proved require -1.0 <= scale <= 1.0
  proved require every total in totals { not total.is_nan() }

  claim every total in totals { not total.is_nan() }

  for factor, loading in loadings {
    invariant every total in totals { not total.is_nan() }

    totals[factor] += scale * F64(loading)
  }
}
