// Tries the ways to pack a table under a guarantee, from the cheapest on.
//
// A guarantee covers every hedge, so short vectors seldom do. These explain all of the table.

import ./adjusting
import ./archive
import ./cholesky
import ./directions { Directions }
import ./goal { Goal }
import ./guarantee { Guarantee }
import ./headroom { Headroom }
import ./margins
import ./original { Table }
import ./packed { PackedTable, Vector, factor_count }
import ./pegs
import ./repairing
import ./rounding

// This brings a correlation within about 1e-13, and more parts would gain nothing.
const split_parts = 6

// If settling takes longer than this, a whole repair does better.
const settling_wait = 16

// Returns bytes whose vectors meet both the goal and the guarantee, or none if it finds none.
pub fn pack(goal: Goal, guarantee: Guarantee, yesterday: PackedTable) -> List<u8>? {
  if not margins.could_establish(goal.original, guarantee) { return none }
  exact = cholesky.exact_vectors(goal.original)
  if like(goal.original, exact, goal, guarantee, yesterday) is some(bytes) { return bytes }

  // The original may be impossible, or its diagonal may be a little off 1. Settling can't reach a
  // limit of 0, which rounding can for a peg, so the nearest table is tried even if it gives up.
  var near = repairing.nearest_valid(goal.original), settled = copy near
  if adjusting.settle(edit settled, goal, settling_wait, :split) { near = settled }
  if like(goal.table_of(near), near, goal, guarantee, yesterday) is some(bytes) { return bytes }

  repaired =
    try repairing.repair(goal, repairing.round_limit(goal.original.size()), steers_early: false)
  like(goal.table_of(repaired), repaired, goal, guarantee, yesterday)
}

// Packs a model of the original, given as both entries and vectors. It's still held to the
// original.
fn like(
  model: Table,
  vectors: Directions,
  goal: Goal,
  guarantee: Guarantee,
  yesterday: PackedTable,
) -> List<u8>? {
  if in_yesterdays_order(model, goal, guarantee, yesterday) is some(bytes) { return bytes }

  // A sample may need more than rounding keeps, as a perfect hedge with no floor does.
  joined = pegs.joined(vectors, goal)
  alone(goal, guarantee, vectors)
    else alone(goal, guarantee, rounding.with_full_length(joined))
    else alone(goal, guarantee, finest(joined))
}

fn finest(targets: Directions) -> Directions {
  rounding.with_full_length(rounding.split_finely(targets, split_parts))
}

fn in_yesterdays_order(
  model: Table,
  goal: Goal,
  guarantee: Guarantee,
  yesterday: PackedTable,
) -> List<u8>? {
  old_rows = goal.original.names().map(name => yesterday.row_of(name))
  bases = old_rows.map(row => if row is some(at) { yesterday.vectors[at] } else { Vector.zero() })

  // Cholesky's method ends each vector at its own factor, so their sizes give yesterday's order. In
  // the same order, today's vectors come out close to them. New series go last.
  rows = List.filled_by(bases.size, row => Size(row))
  order = rows.sorted_by(row => (old_rows[row] is none, bases[row].loadings.size))
  targets = cholesky.exact_vectors(model, order)
  fresh = alone(goal, guarantee, targets)
  if old_rows.all(row => row is none) { return fresh }

  reusing = rounded(goal, guarantee, targets.padded_to(factor_count(bases)), bases, yesterday)
  [fresh, reusing].filter_map(bytes => bytes).min_by(bytes => bytes.size)
}

fn alone(goal: Goal, guarantee: Guarantee, targets: Directions) -> List<u8>? {
  zeros = List.filled(goal.original.size(), Vector.zero())
  rounded(goal, guarantee, targets, zeros, PackedTable.empty())
}

fn rounded(
  goal: Goal,
  guarantee: Guarantee,
  targets: Directions,
  bases: [Vector],
  yesterday: PackedTable,
) -> List<u8>? {
  headroom = try Headroom.new(goal.original, guarantee, targets)
  (changes, is_within_tolerance) = rounding.round(goal, targets, bases, headroom)
  if is_within_tolerance { archive.write(goal.original.names(), changes, yesterday) } else { none }
}
