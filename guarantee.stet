// A limit on how far the risk of every possible exposure may move.

// An exposure's size is the square root of the sum of its squared amounts. Its risk may move by the
// larger of `share` times the original risk, and `floor` times its size.
pub data Guarantee { share: F64, floor: F64 }

pub fn Guarantee.is_valid(self) -> Bool {
  0.0 < @share < 1.0 and @floor >= 0.0 and @floor.is_finite()
}

pub type ValidGuarantee = Guarantee where it.is_valid()
