// Finds the axes of a symmetric matrix by Jacobi's method, and so the nearest matrix to it that
// gives no negative variance.

import math
import ./matrix { Matrix }

// What's left between two axes is ignored below this, which is far finer than a loading's step.
const negligible = 1e-11

// About ten sweeps are needed from a cold start. This only stops rounding from prolonging it.
const max_sweeps = 40

// Unit axes at right angles, and for each, how far the last matrix stretches it.
pub type Eigen { axes: Matrix, values: List<F64> }

pub fn Eigen.new(size: Size) -> Eigen {
  axes = List.filled_by(size, i => List.filled_by(size, j => if i == j { 1.0 } else { 0.0 }))
  Eigen { axes, values: List.filled(size, 0.0) }
}

// Turns the axes until they're the matrix's own. That's quicker if the last matrix was similar.
pub simd fn Eigen.align(edit self, matrix: Matrix) {
  var images = @axes.map(axis => matrix.map(row => math.dot(row, axis)))
  for at, axis in @axes { @values[at] = math.dot(images[at], axis) }

  for _ in 0..max_sweeps {
    var is_aligned = true
    for i in 0..@axes.size {
      for j in 0..i {
        between = math.dot(images[i], @axes[j])
        if between.abs() <= negligible { continue }

        // This is the smaller of the two turns that leave nothing between the two axes.
        ratio = (@values[i] - @values[j]) / (2.0 * between)
        tangent = 1.0.copysign(ratio) / (ratio.abs() + (ratio * ratio + 1.0).sqrt())
        @axes.edit_two(i, j, (a, b) => turn(edit a, edit b, tangent))
        images.edit_two(i, j, (a, b) => turn(edit a, edit b, tangent))
        @values[i] += tangent * between
        @values[j] -= tangent * between
        is_aligned = false
      }
    }

    if is_aligned { return }
  }
}

inline fn turn(edit a: [F64], edit b: [F64], tangent: F64) {
  require a.size == b.size

  cosine = 1.0 / (tangent * tangent + 1.0).sqrt()
  sine = tangent * cosine
  for at in 0..a.size {
    (a[at], b[at]) = (cosine * a[at] + sine * b[at], cosine * b[at] - sine * a[at])
  }
}

// Each returns a vector for each row, with the largest factor first. The matrix is the dot products
// of the positive vectors, less those of the negative ones.
pub fn Eigen.positive_vectors(self) -> Matrix { @vectors_for(@values) }

pub fn Eigen.negative_vectors(self) -> Matrix { @vectors_for(@values.map(value => -value)) }

fn Eigen.vectors_for(self, values: [F64]) -> Matrix {
  var kept = List.filled_by(values.size, at => at).filter(at => values[at] > 0.0)
  kept.sort_by(at => -values[at])
  List.filled_by(@axes.size, row => kept.map(at => values[at].sqrt() * @axes[at][row]))
}
