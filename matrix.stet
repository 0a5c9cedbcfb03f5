// Arithmetic on matrices of floats, and on their rows.

import math

// A list of rows. A lower triangle is kept in one too, and then each row is longer than the last.
pub type Matrix = List<List<F64>>

pub fn zeros(size: Size) -> Matrix { List.filled(size, List.filled(size, 0.0)) }

// Returns the dot product of each pair of vectors.
pub fn products(vectors: Matrix) -> Matrix { vectors.map(a => vectors.map(b => math.dot(a, b))) }

// Multiplies each entry by the other matrix's, and adds them all up.
pub fn dot(a: Matrix, b: Matrix) -> F64 { math.sum_of_pairs(a, b, (x, y) => math.dot(x, y)) }

// Returns a + scale * b.
pub simd fn plus(take a: Matrix, b: Matrix, scale: F64 = 1.0) -> Matrix {
  for at, edit row in a { add_scaled(edit row, b[at], scale) }
  a
}

pub fn minus(take a: Matrix, b: Matrix) -> Matrix { plus(a, b, -1.0) }

pub inline fn add_scaled(edit to: [F64], from: [F64], scale: F64) {
  require to.size == from.size

  for at in 0..to.size { to[at] += scale * from[at] }
}
