// Restored tables that rounding is likely to make impossible.

import corrpack { PackedTable, Table, Tolerance, decode, encode }
import math
import random
import ./room { names_for, table_of }

pub fn restore(names: [Text], rows: [List<F64>], correlation: F64 = 1e-6) -> PackedTable {
  decode(encode(Table.new(names, rows), [], Tolerance { risk: 0.0, correlation }).bytes)
}

// With fewer factors than series, it has perfect hedges. A small spread makes near pegs.
pub fn with_hedges(size: Size, factors: Size, spread: F64, edit rng: random.Rng) -> PackedTable {
  vectors = List.filled_by(size, _ => {
    vector = List.filled_by(factors, at => rng.normal() * if at == 0 { 1.0 } else { spread })
    length = math.dot(vector, vector).sqrt()
    vector.map(loading => loading / length)
  })

  restore(names_for(size), table_of(size, (i, j) => math.dot(vectors[i], vectors[j])))
}
