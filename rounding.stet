// Rounds the vectors that were fitted to a table.

import ./archive { Change, Code, Level }
import ./packed { Vector, unit }

// Returns the change that takes each base to its target. No target may be longer than 1.
pub fn round(targets: [List<F64>], bases: [Vector]) -> List<Change> {
  List.filled_by(targets.size, row => {
    (change, _) = round_at(0, targets[row], bases[row]) else panic("the finest level always fits")
    change
  })
}

// Rounding can make a vector longer than 1. Then each loading is first pulled toward 0 by one of
// these shares of a step. At the finest level, the last of them shortens every loading.
const pulls = [0.0, 0.03125, 0.125, 0.25, 0.5, 1.0]

// Returns none if no vector near the target fits, at this level.
fn round_at(level: Level, target: [F64], base: Vector) -> (Change, Vector)? {
  step = F64(1 << level)
  for pull in pulls {
    codes = List.filled_by(target.size, factor => {
      pulled = max(target[factor].abs() * F64(unit) - pull * step, 0.0).copysign(target[factor])
      steps = ((pulled - F64(base.at(factor))) / step).round_half_even()
      Code(steps.to_int() else panic("a target is finite"))
    })

    change = Change { level, codes }
    if change.applied_to(base) is some(vector) { return (change, vector) }
  }

  none
}
