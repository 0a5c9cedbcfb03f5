// What it means for a packed table to be close enough to the original.

import ./exposure { Exposure }
import ./guarantee { Guarantee }
import ./margins
import ./original { Table }
import ./packed { PackedTable }
import ./problem { Problem }

pub data Tolerance {
  // How far an exposure's risk may move, as a share of the original risk. 0.01 is 1%.
  risk: F64,

  // How far any one correlation may move. Without a guarantee, this is all that protects exposures
  // that weren't among the samples. With 2.0, only the samples count.
  correlation: F64,

  // A risk may always move by this much, in the units of the amounts. A nearly perfect hedge needs
  // it, since a share of its risk is next to nothing.
  risk_floor: F64 = 0.0,

  // A limit on the risk of every possible exposure, which is stored with the table.
  guarantee: Guarantee? = none,
}

pub fn Tolerance.is_valid(self) -> Bool {
  @risk >= 0.0 and @correlation >= 0.0 and @risk_floor >= 0.0 and (@guarantee?.is_valid() else true)
}

// How far a risk may move from this original one.
pub fn Tolerance.allowance(self, risk: F64) -> F64 {
  // An infinite share of a risk of 0 would be NaN.
  if risk == 0.0 { @risk_floor } else { max(@risk * risk, @risk_floor) }
}

pub spec fn keeps_risks(
  restored: PackedTable,
  original: Table,
  exposures: [Exposure],
  tolerance: Tolerance,
) -> Bool {
  every exposure in exposures { keeps_risk(restored, original, exposure, tolerance) }
}

spec fn keeps_risk(
  restored: PackedTable,
  original: Table,
  exposure: Exposure,
  tolerance: Tolerance,
) -> Bool {
  before = original.risk(exposure) catch _ { return false }
  after = restored.risk(exposure) catch _ { return false }

  // This doesn't call `allowance`, or a slip there would change the claim along with the code.
  moved = (after - before).abs()
  moved <= tolerance.risk * before or moved <= tolerance.risk_floor
}

pub spec fn keeps_correlations(
  restored: PackedTable,
  original: Table,
  tolerance: Tolerance,
) -> Bool {
  restored.size() == original.size() and every i in 0..original.size() {
    every j in 0..i {
      (restored.entry(i, j) - original.row(i)[j]).abs() <= tolerance.correlation
    }
  }
}

// This names the check, so it only says that the check was made. margins.stet says why it's enough.
pub spec fn keeps_guarantee(restored: PackedTable, original: Table, tolerance: Tolerance) -> Bool {
  guarantee = tolerance.guarantee else return true
  restored.size() == original.size() and margins.establish(restored, original, guarantee)
}

pub fn verify(restored: PackedTable, original: Table, exposures: [Exposure], tolerance: Tolerance)
    fails Problem {
  claim if succeeds { restored.names() == original.names() }
  claim if succeeds { keeps_risks(restored, original, exposures, tolerance) }
  claim if succeeds { keeps_correlations(restored, original, tolerance) }
  claim if succeeds { keeps_guarantee(restored, original, tolerance) }

  if not tolerance.is_valid() { fail :bad_tolerance }
  names = original.names()
  if restored.names() != names { fail :names_differ }

  for exposure in exposures {
    risk = original.risk(exposure)
    if not restored.risk(exposure).is_near(risk, tolerance.allowance(risk)) {
      fail :risk_missed(exposure.name)
    }
  }

  for i in 0..names.size {
    for j, entry in original.row(i)[..i] {
      if not restored.entry(i, j).is_near(entry, tolerance.correlation) {
        fail :correlation_missed(names[j], names[i])
      }
    }
  }

  if tolerance.guarantee is some(guarantee)
      and not margins.establish(restored, original, guarantee) {
    fail :guarantee_missed
  }
}
