// Tries the ways to pack a table, and keeps the smallest that's within tolerance.

import ./archive
import ./cholesky
import ./directions { Directions }
import ./fitting
import ./goal { Goal }
import ./packed { PackedTable, Vector }
import ./rounding

// Returns the bytes of the best packing that it finds. That may still be out of tolerance.
pub fn pack(goal: Goal) -> List<u8> {
  size = goal.original.size()
  zeros = List.filled(size, Vector.zero())
  empty = PackedTable.empty()

  // Half of the exact vectors' loadings are 0, so longer vectors than this would save nothing.
  var best: Packing? = none
  if fitting.fit(goal, Directions.of(zeros, 0), size / 2) is some(short) {
    packing = Packing.new(goal, short, zeros, empty)
    if packing.is_within_tolerance and short.factors <= size / 8 { return packing.bytes }
    best = packing
  }

  // These only need fitting if the table is impossible.
  exact = cholesky.exact_vectors(goal.original)
  packing = Packing.new(goal, fitting.fit(goal, exact, size) else exact, zeros, empty)
  packing.or_better(best).bytes
}

type Packing { bytes: List<u8>, is_within_tolerance: Bool }

fn Packing.new(
  goal: Goal,
  targets: Directions,
  bases: [Vector],
  yesterday: PackedTable,
) -> Packing {
  (changes, is_within_tolerance) = rounding.round(goal, targets, bases)
  Packing { bytes: archive.write(goal.original.names(), changes, yesterday), is_within_tolerance }
}

fn Packing.or_better(take self, take other: Packing?) -> Packing {
  rival = other else return self
  is_better =
    rival.is_within_tolerance and (rival.bytes.size < @bytes.size or not @is_within_tolerance)
  if is_better { rival } else { self }
}
