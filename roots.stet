// Roots of symmetric matrices, by Cholesky's method.
//
// A root is a lower triangle whose rows' dot products are the matrix's entries. If a matrix has
// one, every variance that it gives is a sum of squares.

import math
import ./matrix { Matrix, add_scaled }

// Adds a series to a root, or returns false if the earlier ones leave it no variance of its own.
pub simd fn add_row(edit root: Matrix, entries: [F64], variance: F64) -> Bool {
  var row = List<F64>()
  for at, earlier in root {
    row.push((entries[at] - math.dot(row, earlier[..at])) / earlier[at])
  }

  left = variance - math.dot(row, row)
  if not (left > 0.0) { return false }
  row.push(left.sqrt())
  root.push(row)
  true
}

// How much of each series' variance to hold back, so that rounding can't give a root to a matrix
// that has none. With n series, rounding moves a variance by under (n + 1) n / 2 epsilons of
// `scale`, the size of the entries (Demmel's bound). This is four times that.
pub fn reserve(size: Size, scale: F64) -> F64 {
  2.0 * F64(size + 4).powi(2) * F64.epsilon() * scale
}

// Returns the lower triangle of the inverse of the matrix that has this root.
pub simd fn inverse(root: Matrix) -> Matrix {
  // These are the columns of the root's inverse.
  columns = List.filled_by(root.size, j => {
    var column = List.filled(root.size, 0.0)
    column[j] = 1.0 / root[j][j]
    for i in j + 1..root.size {
      column[i] = -math.dot(root[i][j..i], column[j..i]) / root[i][i]
    }

    column
  })

  List.filled_by(root.size, i => {
    List.filled_by(i + 1, j => math.dot(columns[i][i..], columns[j][i..]))
  })
}

// Adds the diagonal of the inverse of the matrix that has this root.
//
// This inverts the root by rows, where `inverse` goes by columns, so their sums round differently.
// Sharing either way would change some answers: this one steers the bytes, and that one the text.
pub simd fn add_inverse_diagonal(edit totals: [F64], root: Matrix) {
  var rows = Matrix()
  for i, entries in root {
    var row = List.filled(i + 1, 0.0)
    for j, earlier in rows {
      add_scaled(edit row[..j + 1], earlier, -entries[j] / entries[i])
    }

    row[i] = 1.0 / entries[i]
    for j, entry in row { totals[j] += entry * entry }
    rows.push(row)
  }
}
