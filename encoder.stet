// Tries the ways to pack a table, and keeps the smallest that's within tolerance.

import ./cholesky
import ./directions { Directions }
import ./fitting
import ./goal { Goal }
import ./packed { PackedTable }
import ./packing { Bases, Packing }
import ./pegs
import ./repairing
import ./rounding

// If yesterday's series need more new factors than this, it's better to start again.
const daily_growth = 4

// Returns the best packing that it finds. That may still be out of tolerance.
pub fn pack(goal: Goal, yesterday: PackedTable) -> Packing {
  reusing = from_yesterday(goal, Bases.new(goal, yesterday))

  // A table from scratch has to spell out its names, and takes several bits for each loading. If
  // reuse takes under one, it isn't worth the time to compare them.
  names = goal.original.names()
  small = names.sum(name => name.size) + names.size * yesterday.factor_count() / 8
  if reusing is some(packing) and packing.is_within_tolerance and packing.bytes.size <= small {
    return packing
  }

  best = from_scratch(goal).or_better(reusing)
  if best.is_within_tolerance { return best }
  best.or_better(from_repair(goal))
}

fn from_yesterday(goal: Goal, bases: Bases) -> Packing? {
  if bases.are_all_new() { return none }

  start = Directions.of(bases.vectors, bases.factor_count())
  new_series = bases.is_new.count(is_new => is_new)
  max_factors = min(start.factors + new_series + daily_growth, goal.original.size())

  // Fitting wants room for rounding. Where there's none, yesterday's vectors may do as they are.
  Packing.new(goal, fitting.fit(goal, start, max_factors) else start, bases)
}

fn from_scratch(goal: Goal) -> Packing {
  size = goal.original.size()
  zero = Bases.zero(goal)

  // Half of the exact vectors' loadings are 0, so longer vectors than this would save nothing.
  var best: Packing? = none
  if fitting.fit(goal, Directions.of(zero.vectors, 0), size / 2) is some(short) {
    packing = Packing.new(goal, short, zero)
    if packing.is_within_tolerance and short.factors <= size / 8 { return packing }
    best = packing
  }

  // These only need fitting if the table is impossible.
  exact = cholesky.exact_vectors(goal.original)
  packing = Packing.new(goal, fitting.fit(goal, exact, size) else exact, zero).or_better(best)
  if packing.is_within_tolerance { return packing }

  full = rounding.with_full_length(pegs.joined(exact, goal))
  packing.or_better(Packing.new(goal, full, zero))
}

fn from_repair(goal: Goal) -> Packing? {
  repaired = try repairing.repair(goal, repairing.round_limit(goal.original.size()))
  Packing.new(goal, repaired, Bases.zero(goal))
}
