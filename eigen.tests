import random
import ./matrix { products }

fn expect_near(found: Matrix, expected: Matrix) {
  for i, row in expected {
    for j, entry in row { expect found[i][j].is_near(entry, 1e-9) }
  }
}

// Its values are 2, 2 and -1, the last along (1, 1, 1).
test "three opposed series, worked by hand" {
  var eigen = Eigen.new(3)
  eigen.align([[1.0, -1.0, -1.0], [-1.0, 1.0, -1.0], [-1.0, -1.0, 1.0]])
  vectors = eigen.positive_vectors()
  expect vectors[0].size == 2
  expected =
    List.filled_by(3, i => List.filled_by(3, j => if i == j { 4.0 / 3.0 } else { -2.0 / 3.0 }))
  expect_near(products(vectors), expected)
}

type Rows = Int where 0 <= it <= 10

// Only the true positive and negative parts add up to the matrix and are at right angles.
test "any matrix is its positive part less its opposite's, whatever came before" (
  size: Rows,
  seed: u8,
) {
  var rng = random.new(seed), eigen = Eigen.new(size)
  halves = List.filled_by(size, _ => List.filled_by(size, _ => F64(rng.between(-1, 1))))
  matrix = List.filled_by(size, i => List.filled_by(size, j => halves[i][j] + halves[j][i]))
  eigen.align(matrix)
  positive = products(eigen.positive_vectors())
  negative = products(eigen.negative_vectors())
  eigen.align(matrix.map(row => row.map(entry => -entry)))
  expect_near(products(eigen.positive_vectors()), negative)

  expect_near(
    List.filled_by(size, i => List.filled_by(size, j => positive[i][j] - negative[i][j])),
    matrix,
  )
  expect_near(
    positive.map(a => negative.map(b => math.dot(a, b))),
    List.filled(size, List.filled(size, 0.0)),
  )
}
