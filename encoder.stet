// Tries the ways to pack a table, and keeps the smallest that's within tolerance.

import ./archive
import ./cholesky
import ./directions { Directions }
import ./fitting
import ./goal { Goal }
import ./packed { PackedTable, Vector, factor_count }
import ./pegs
import ./repairing
import ./rounding

// If yesterday's series need more new factors than this, it's better to start again.
const daily_growth = 4

// Returns the bytes of the best packing that it finds. That may still be out of tolerance.
pub fn pack(goal: Goal, yesterday: PackedTable) -> List<u8> {
  reusing = from_yesterday(goal, yesterday)

  // A table from scratch has to spell out its names, and takes several bits for each loading. If
  // reuse takes under one, it isn't worth the time to compare them.
  names = goal.original.names()
  small = names.sum(name => name.size) + names.size * yesterday.factor_count() / 8
  if reusing is some(packing) and packing.is_within_tolerance and packing.bytes.size <= small {
    return packing.bytes
  }

  best = from_scratch(goal).or_better(reusing)
  if best.is_within_tolerance { return best.bytes }
  best.or_better(from_repair(goal)).bytes
}

fn from_yesterday(goal: Goal, yesterday: PackedTable) -> Packing? {
  old_rows = goal.original.names().map(name => yesterday.row_of(name))
  if old_rows.all(row => row is none) { return none }

  bases = old_rows.map(row => if row is some(at) { yesterday.vectors[at] } else { Vector.zero() })
  start = Directions.of(bases, factor_count(bases))
  max_factors = min(start.factors + old_rows.count(row => row is none) + daily_growth, bases.size)

  // Fitting wants room for rounding. Where there's none, yesterday's vectors may do as they are.
  Packing.new(goal, fitting.fit(goal, start, max_factors) else start, bases, yesterday)
}

fn from_scratch(goal: Goal) -> Packing {
  size = goal.original.size()
  zeros = List.filled(size, Vector.zero())
  empty = PackedTable.empty()

  // Half of the exact vectors' loadings are 0, so longer vectors than this would save nothing.
  var best: Packing? = none
  if fitting.fit(goal, Directions.of(zeros, 0), size / 2) is some(short) {
    packing = Packing.new(goal, short, zeros, empty)
    if packing.is_within_tolerance and short.factors <= size / 8 { return packing }
    best = packing
  }

  // These only need fitting if the table is impossible.
  exact = cholesky.exact_vectors(goal.original)
  packing =
    Packing.new(goal, fitting.fit(goal, exact, size) else exact, zeros, empty).or_better(best)
  if packing.is_within_tolerance { return packing }

  full = rounding.with_full_length(pegs.joined(exact, goal))
  packing.or_better(Packing.new(goal, full, zeros, empty))
}

fn from_repair(goal: Goal) -> Packing? {
  size = goal.original.size()
  repaired = try repairing.repair(goal, repairing.round_limit(size))
  Packing.new(goal, repaired, List.filled(size, Vector.zero()), PackedTable.empty())
}

type Packing { bytes: List<u8>, is_within_tolerance: Bool }
  claim archive.guarantee_in(@bytes) is none

fn Packing.new(
  goal: Goal,
  targets: Directions,
  bases: [Vector],
  yesterday: PackedTable,
) -> Packing {
  (changes, is_within_tolerance) = rounding.round(goal, targets, bases)
  Packing { bytes: archive.write(goal.original.names(), changes, yesterday), is_within_tolerance }
}

fn Packing.or_better(take self, take other: Packing?) -> Packing {
  rival = other else return self
  is_better =
    rival.is_within_tolerance and (rival.bytes.size < @bytes.size or not @is_within_tolerance)
  if is_better { rival } else { self }
}
