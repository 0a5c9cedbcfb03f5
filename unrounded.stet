// What a table of decimals is meant to be near. Its entries are in steps, which needn't be whole.

import ./decimals { DecimalTable, Places, steps_in_one }
import ./matrix { Matrix }
import ./packed { PackedTable }

// As in a DecimalTable, only the entries below the diagonal are kept.
pub type Unrounded { pub readonly places: Places, pub readonly below: Matrix }

// `entry` gives the entries below the diagonal.
pub fn Unrounded.new(size: Size, places: Places, entry: fn(Size, Size) -> F64) -> Unrounded {
  Unrounded { places, below: List.filled_by(size, i => List.filled_by(i, j => entry(i, j))) }
}

pub fn Unrounded.of(restored: PackedTable, places: Places) -> Unrounded {
  one = F64(steps_in_one(places))
  Unrounded.new(restored.size(), places, (i, j) => restored.entry(i, j) * one)
}

pub fn Unrounded.size(self) -> Size { @below.size }

pub fn Unrounded.one(self) -> F64 { F64(steps_in_one(@places)) }

pub spec fn Unrounded.has_shape_of(self, rounded: DecimalTable) -> Bool {
  rounded.size() == @size() and rounded.places == @places
}

// Writes out the whole table, with its diagonal.
pub fn Unrounded.rows(self) -> Matrix {
  List.filled_by(@size(), i => {
    List.filled_by(@size(), j => if i == j { @one() } else { @below[max(i, j)][min(i, j)] })
  })
}

// Rounds each entry separately. The result may be an impossible table.
pub fn Unrounded.rounded(self) -> DecimalTable {
  DecimalTable.round_each(@size(), @places, (i, j) => @below[i][j])
}

// The most steps by which an entry of the candidate is off. This only guides the search. The
// footnote is `DecimalTable.distance_from`, which is exact and is a difference of correlations.
pub fn Unrounded.steps_to(self, candidate: DecimalTable) -> F64 {
  var most = 0.0
  for i, entries in candidate.below {
    for j, entry in entries { most = max(most, (F64(entry) - @below[i][j]).abs()) }
  }

  most
}
