// Tries the ways to pack a table under a guarantee, from the cheapest on.
//
// A guarantee covers every hedge, so short vectors seldom do. These explain all of a model,
// which is the original itself, then a valid table near it, and then a repaired one. Whichever
// model is packed, the result is held to the original.

import ./adjusting
import ./cholesky
import ./directions { Directions }
import ./goal { Goal }
import ./guarantee { Guarantee }
import ./margins
import ./original { Table }
import ./packed { PackedTable }
import ./packing { Bases, Packing }
import ./pegs
import ./repairing
import ./rounding

// Splitting each factor into this many brings a correlation within about 1e-13, and more would gain
// nothing. A repair needs fewer, since it only has to keep the rule of 90%.
const most_useful_parts = 6

// If settling takes longer than this, a whole repair does better.
const settling_wait = 16

// What every attempt shares.
type Request { goal: read Goal, guarantee: Guarantee, yesterday: Bases }

// Returns a packing that meets both the goal and the guarantee, or none if it finds none.
pub fn pack(goal: Goal, guarantee: Guarantee, yesterday: PackedTable) -> Packing? {
  if not margins.could_establish(goal.original, guarantee) { return none }

  request = Request { goal, guarantee, yesterday: Bases.new(goal, yesterday) }
  request.from_original() else request.from_nearest_valid() else request.from_repair()
}

fn Request.from_original(self) -> Packing? {
  @from_model(@goal.original, cholesky.exact_vectors(@goal.original))
}

// The original may be impossible, or its diagonal may be a little off 1. Settling can't reach a
// limit of 0, which rounding can for a peg, so the nearest table is tried even if it gives up.
fn Request.from_nearest_valid(self) -> Packing? {
  var near = repairing.nearest_valid(@goal.original), settled = copy near
  if adjusting.settle(edit settled, @goal, settling_wait, :split) { near = settled }
  @from_model(@goal.table_of(near), near)
}

fn Request.from_repair(self) -> Packing? {
  repaired = try repairing.repair_nearby(@goal, repairing.round_limit(@goal.original.size()))
  @from_model(@goal.table_of(repaired), repaired)
}

// The model is given as both entries and vectors.
fn Request.from_model(self, model: Table, vectors: Directions) -> Packing? {
  @in_yesterdays_order(model) else @standing_alone(vectors) else @with_extra_factors(vectors)
}

// Returns the smaller of a packing that stands alone and one that builds on yesterday's vectors.
fn Request.in_yesterdays_order(self, model: Table) -> Packing? {
  // Cholesky's method ends each vector at its own factor, so their sizes give yesterday's order. In
  // the same order, today's vectors come out close to them. New series go last.
  rows = List.filled_by(model.size(), row => Size(row))
  order = rows.sorted_by(row => (@yesterday.is_new[row], @yesterday.vectors[row].loadings.size))
  targets = cholesky.exact_vectors(model, order)
  fresh = @standing_alone(targets)
  if @yesterday.are_all_new() { return fresh }

  padded = targets.padded_to(@yesterday.factor_count())
  reusing = Packing.guaranteed(@goal, @guarantee, padded, @yesterday)
  if fresh is some(packing) { packing.or_better(reusing) } else { reusing }
}

// A sample may need more than rounding keeps, as a perfect hedge with no floor does. This fills
// each vector out to a length of 1, and if that isn't enough, splits its factors first.
fn Request.with_extra_factors(self, vectors: Directions) -> Packing? {
  joined = pegs.joined(vectors, @goal)
  @standing_alone(rounding.with_full_length(joined)) else @standing_alone(
    rounding.with_full_length(rounding.split_finely(joined, most_useful_parts))
  )
}

fn Request.standing_alone(self, targets: Directions) -> Packing? {
  Packing.guaranteed(@goal, @guarantee, targets, Bases.zero(@goal))
}
