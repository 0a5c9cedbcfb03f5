// Why every packed table is a valid correlation table.

part of packed

pub proof fn is_symmetric_with_ones(packed: PackedTable, row: Size, column: Size) {
  require row < packed.size(), column < packed.size()

  claim packed.entry(row, column) == packed.entry(column, row)
  claim packed.entry(row, row) == 1.0

  a = packed.vectors[row].loadings
  b = packed.vectors[column].loadings
  overlap_commutes(a, b, min(a.size, b.size))
}

// The same holds of the table that `rows` writes out. Its entries are the whole entries, scaled, so
// `variance_is_never_negative` is about them too.
pub proof fn rows_are_valid(packed: PackedTable, row: Size, column: Size) {
  require row < packed.size(), column < packed.size()

  claim packed.rows()[row][column] == packed.rows()[column][row]
  claim packed.rows()[row][row] == 1.0
  claim -1.0 <= packed.rows()[row][column] <= 1.0
  claim packed.rows()[row][column] == F64(packed.whole_entry(row, column)) / F64(unit_squared)

  is_symmetric_with_ones(packed, row, column)
}

// Whole amounts are enough, since any list of floats is a list of whole numbers times one scale.
pub proof fn variance_is_never_negative(packed: PackedTable, amounts: [Int]) {
  require amounts.size == packed.size()

  claim range_list(0, amounts.size).sum(i => {
    amounts[i] * range_list(0, amounts.size).sum(j => amounts[j] * packed.whole_entry(i, j))
  }) >= 0

  factors = packed.factor_count()
  shared_variance_is_squares(packed.vectors, amounts, factors)
  variance_covers_shared(packed, amounts, factors, amounts.size)
}

proof fn overlap_commutes(a: [Loading], b: [Loading], factors: Int) {
  claim overlap(a, b, factors) == overlap(b, a, factors)
}

proof fn overlap_ends(a: [Loading], b: [Loading], factors: Int) {
  require factors >= min(a.size, b.size)

  claim overlap(a, b, factors) == overlap(a, b, min(a.size, b.size))
}

proof fn length_only_grows(a: [Loading], fewer: Int, more: Int) {
  require fewer <= more

  decreases more - fewer
  claim overlap(a, a, fewer) <= overlap(a, a, more)

  if fewer < more { length_only_grows(a, fewer, more - 1) }
}

proof fn overlap_is_under_mean(a: [Loading], b: [Loading], factors: Int) {
  claim 2 * overlap(a, b, factors) <= overlap(a, a, factors) + overlap(b, b, factors)
  claim -2 * overlap(a, b, factors) <= overlap(a, a, factors) + overlap(b, b, factors)

  if factors > 0 { overlap_is_under_mean(a, b, factors - 1) }
}

proof fn overlap_is_bounded(a: Vector, b: Vector, factors: Int) {
  require factors <= a.loadings.size, factors <= b.loadings.size

  claim -unit_squared <= overlap(a.loadings, b.loadings, factors) <= unit_squared

  overlap_is_under_mean(a.loadings, b.loadings, factors)
  length_only_grows(a.loadings, factors, a.loadings.size)
  length_only_grows(b.loadings, factors, b.loadings.size)
}

// How much of one factor the first few amounts hold.
spec fn held(vectors: [Vector], amounts: [Int], factor: Int, rows: Int) -> Int {
  require rows <= vectors.size, rows <= amounts.size

  if rows <= 0 { return 0 }
  held(vectors, amounts, factor, rows - 1)
    + amounts[rows - 1] * loading_at(vectors[rows - 1].loadings, factor)
}

// One series' covariance with the first few amounts, through the first few factors.
spec fn shared_covariance(
  one: [Loading],
  vectors: [Vector],
  amounts: [Int],
  factors: Int,
  rows: Int,
) -> Int {
  require rows <= vectors.size, rows <= amounts.size

  if rows <= 0 { return 0 }
  shared_covariance(one, vectors, amounts, factors, rows - 1)
    + amounts[rows - 1] * overlap(one, vectors[rows - 1].loadings, factors)
}

// The first few rows' part of the variance that comes through the first few factors.
spec fn shared_variance(vectors: [Vector], amounts: [Int], factors: Int, rows: Int) -> Int {
  require rows <= vectors.size, vectors.size == amounts.size

  if rows <= 0 { return 0 }
  shared_variance(vectors, amounts, factors, rows - 1)
    + amounts[rows - 1] * shared_covariance(
      vectors[rows - 1].loadings,
      vectors,
      amounts,
      factors,
      vectors.size,
    )
}

proof fn covariance_by_factor(
  one: [Loading],
  vectors: [Vector],
  amounts: [Int],
  factor: Int,
  rows: Int,
) {
  require 0 <= factor, rows <= vectors.size, rows <= amounts.size

  claim shared_covariance(one, vectors, amounts, 0, rows) == 0
  claim shared_covariance(one, vectors, amounts, factor + 1, rows)
    == shared_covariance(one, vectors, amounts, factor, rows)
      + loading_at(one, factor) * held(vectors, amounts, factor, rows)

  if rows > 0 {
    covariance_by_factor(one, vectors, amounts, factor, rows - 1)
  }
}

proof fn variance_by_factor(vectors: [Vector], amounts: [Int], factor: Int, rows: Int) {
  require 0 <= factor, rows <= vectors.size, vectors.size == amounts.size

  claim shared_variance(vectors, amounts, 0, rows) == 0
  claim shared_variance(vectors, amounts, factor + 1, rows)
    == shared_variance(vectors, amounts, factor, rows)
      + held(vectors, amounts, factor, rows) * held(vectors, amounts, factor, vectors.size)

  if rows > 0 {
    variance_by_factor(vectors, amounts, factor, rows - 1)
    covariance_by_factor(vectors[rows - 1].loadings, vectors, amounts, factor, vectors.size)
  }
}

// Each factor adds the square of how much of it is held.
proof fn shared_variance_is_squares(vectors: [Vector], amounts: [Int], factors: Int) {
  require 0 <= factors, vectors.size == amounts.size

  claim shared_variance(vectors, amounts, factors, vectors.size) >= 0

  variance_by_factor(vectors, amounts, max(factors - 1, 0), vectors.size)
  if factors > 0 { shared_variance_is_squares(vectors, amounts, factors - 1) }
}

// A row of the table differs from what the factors give only on the diagonal, by own variance.
proof fn row_is_shared_plus_own(
  packed: PackedTable,
  amounts: [Int],
  factors: Int,
  row: Int,
  columns: Int,
) {
  require amounts.size == packed.vectors.size, 0 <= row < amounts.size, 0 <= columns <= amounts.size
  require every vector in packed.vectors { vector.loadings.size <= factors }

  claim range_list(0, columns).sum(j => amounts[j] * packed.whole_entry(row, j))
    == shared_covariance(packed.vectors[row].loadings, packed.vectors, amounts, factors, columns)
      + if row < columns {
        amounts[row] * (unit_squared - packed.vectors[row].length_squared)
      } else {
        0
      }

  if columns > 0 {
    row_is_shared_plus_own(packed, amounts, factors, row, columns - 1)
    overlap_ends(packed.vectors[row].loadings, packed.vectors[columns - 1].loadings, factors)
  }
}

proof fn variance_covers_shared(packed: PackedTable, amounts: [Int], factors: Int, rows: Int) {
  require amounts.size == packed.vectors.size, 0 <= rows <= amounts.size
  require every vector in packed.vectors { vector.loadings.size <= factors }

  claim range_list(0, rows).sum(i => {
    amounts[i] * range_list(0, amounts.size).sum(j => amounts[j] * packed.whole_entry(i, j))
  }) >= shared_variance(packed.vectors, amounts, factors, rows)

  if rows > 0 {
    variance_covers_shared(packed, amounts, factors, rows - 1)
    row_is_shared_plus_own(packed, amounts, factors, rows - 1, amounts.size)
    mul_nonnegative(
      amounts[rows - 1] * amounts[rows - 1],
      unit_squared - packed.vectors[rows - 1].length_squared,
    )
  }
}
