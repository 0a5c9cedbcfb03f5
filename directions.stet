// Direction vectors as floats, which is how the encoder works on them.

import math
import ./exposure { Term }
import ./matrix { Matrix, add_scaled }
import ./packed { Vector, unit }

// Every vector has one loading for each factor.
pub data Directions { factors: Size, vectors: Matrix }

pub fn Directions.new(take vectors: Matrix) -> Directions {
  Directions { factors: vectors.first()?.size else 0, vectors }
}

pub fn Directions.of(vectors: [Vector], factors: Size) -> Directions {
  Directions { factors, vectors: vectors.map(vector => as_floats(vector, factors)) }
}

// Adds loadings of 0, if there are fewer factors than this.
pub fn Directions.padded_to(take self, factors: Size) -> Directions {
  var padded = self
  padded.factors = max(padded.factors, factors)
  for edit vector in padded.vectors { vector.grow_to(padded.factors, 0.0) }
  padded
}

// Leaves no series any variation of its own, unless its vector is 0.
pub fn Directions.with_length_one(take self) -> Directions {
  var scaled = self
  for edit vector in scaled.vectors {
    length = math.dot(vector, vector).sqrt()
    if length == 0.0 { continue }
    for edit loading in vector { loading /= length }
  }

  scaled
}

pub fn as_floats(vector: Vector, factors: Size) -> List<F64> {
  require vector.loadings.size <= factors

  List.filled_by(factors, factor => F64(vector.at(factor)) / F64(unit))
}

// What a set of directions says about one exposure.
pub data Reading {
  totals: List<F64>,  // Its exposure to each factor.
  risk: F64,
}

pub simd fn Directions.measure(self, terms: [Term]) -> Reading {
  var totals = List.filled(@factors, 0.0), own = 0.0
  for term in terms {
    vector = @vectors[term.row]
    add_scaled(edit totals, vector, term.weight)

    // A vector of length 1 can come out a hair longer.
    own += term.weight * term.weight * max(1.0 - math.dot(vector, vector), 0.0)
  }

  risk = (own + math.dot(totals, totals)).sqrt()
  Reading { totals, risk }
}
