// A limit on how far the risk of every possible exposure may move.

import ./exposure { Weights }
import ./problem { Problem }

// An exposure's size is the square root of the sum of its squared amounts. Its risk may move by the
// larger of `share` times the original risk, and `floor` times its size.
pub data Guarantee { share: F64, floor: F64 }

pub fn Guarantee.is_valid(self) -> Bool {
  0.0 < @share < 1.0 and @floor >= 0.0 and @floor.is_finite()
}

pub type ValidGuarantee = Guarantee where it.is_valid()

// The original risk was at least `low` and at most `high`, which is infinite if no float holds it.
pub data RiskRange { low: F64, high: F64 }

// Each end is widened by this much of the size, which is far more than rounding can move it.
const widening = 1e-9

// Returns where the original risk lay, for terms that have this variance in the restored table.
internal fn Guarantee.range(self, weights: Weights, variance: F64) -> RiskRange fails Problem {
  _ = weights.risk(variance)

  // The scale is applied last, since a size can overflow where its risk doesn't.
  risk = variance.sqrt()
  size = weights.size()
  low = min(risk / (1.0 + @share), risk - @floor * size) - widening * size
  high = max(risk / (1.0 - @share), risk + @floor * size) + widening * size
  RiskRange { low: max(low, 0.0) * weights.scale, high: high * weights.scale }
}
