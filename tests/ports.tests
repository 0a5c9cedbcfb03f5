// Fuel prices in two ports, whose spread is lost unless there's a guarantee.

import corrpack { Exposure, PackedTable, Table }
import ./requests { spread, usual_guarantee }
import ./tables { pair_and_brent }

pub fn ports(between: F64 = 0.99) -> Table {
  pair_and_brent("rotterdam", "singapore", between, 0.9)
}

pub fn between_ports() -> Exposure { spread("rotterdam", "singapore") }

pub fn expect_ports_guaranteed(restored: PackedTable) {
  expect restored.guarantee() == usual_guarantee
  expect 134_350.0 <= restored.risk(between_ports()) <= 148_493.0
  range = restored.risk_range(between_ports())
  expect range.low <= 141_421.0 and 141_422.0 <= range.high
}
