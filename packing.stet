// One attempt at packing a table: its vectors are rounded from a starting point, and written.

import ./archive { Change }
import ./directions { Directions }
import ./goal { Goal }
import ./guarantee { Guarantee }
import ./headroom { Headroom }
import ./packed { PackedTable, Vector, factor_count }
import ./rounding

// The vector that each of today's series starts from. Only the change from it has to be stored.
pub type Bases {
  yesterday: read PackedTable,
  pub readonly vectors: List<Vector>,
  pub readonly is_new: List<Bool>,  // Whether yesterday lacks the series, so that it starts from 0.
}

pub fn Bases.new(goal: Goal, yesterday: PackedTable) -> Bases {
  old_rows = goal.original.names().map(name => yesterday.row_of(name))
  vectors = old_rows.map(row => if row is some(at) { yesterday.vectors[at] } else { Vector.zero() })
  Bases { yesterday, vectors, is_new: old_rows.map(row => row is none) }
}

const no_yesterday = PackedTable.empty()

// The bases of a table that stands alone.
pub fn Bases.zero(goal: Goal) -> Bases { Bases.new(goal, no_yesterday) }

pub fn Bases.are_all_new(self) -> Bool { not @is_new.has(false) }

pub fn Bases.factor_count(self) -> Size { factor_count(@vectors) }

// A guarantee is only added to the bytes later, once they're chosen.
pub type Packing { pub readonly bytes: List<u8>, pub readonly is_within_tolerance: Bool }
  claim archive.guarantee_in(@bytes) is none

// This is written even if it's out of tolerance, so that `verify` can say what it missed.
pub fn Packing.new(goal: Goal, targets: Directions, bases: Bases) -> Packing {
  (changes, is_within_tolerance) = rounding.round(goal, targets, bases.vectors)
  Packing { bytes: write(goal, changes, bases), is_within_tolerance }
}

// Returns none unless it meets both the goal and the guarantee.
pub fn Packing.guaranteed(
  goal: Goal,
  guarantee: Guarantee,
  targets: Directions,
  bases: Bases,
) -> Packing? {
  headroom = try Headroom.new(goal.original, guarantee, targets)
  (changes, is_within_tolerance) = rounding.round(goal, targets, bases.vectors, headroom)
  if not is_within_tolerance { return none }
  Packing { bytes: write(goal, changes, bases), is_within_tolerance }
}

fn write(goal: Goal, changes: [Change], bases: Bases) -> List<u8> {
  claim archive.guarantee_in(result) is none

  archive.write(goal.original.names(), changes, bases.yesterday)
}

// Returns the other one only if it's within tolerance, and this one is larger or isn't.
pub fn Packing.or_better(take self, take other: Packing?) -> Packing {
  rival = other else return self
  is_better =
    rival.is_within_tolerance and (rival.bytes.size < @bytes.size or not @is_within_tolerance)
  if is_better { rival } else { self }
}
