// The package's promises, checked in the plainest way on written-out tables. Nothing here uses the
// package's own risks or its `verify`.

import corrpack { Exposure, PackedTable, Tolerance }
import math

pub fn variance(names: [Text], rows: [List<F64>], exposure: Exposure) -> F64 {
  held = exposure.amounts.map(
    ((name, amount)) => (names.find(name) else panic("no such series"), amount)
  )
  var total = math.ExactSum.new()
  for (i, a) in held {
    for (j, b) in held {
      // The second term is what rounding took from the first.
      total.add_product(a * b, rows[i][j])
      total.add_product(a.mul_add(b, -(a * b)), rows[i][j])
    }
  }

  total.value()
}

// A risk of at most 1e-7 of the amounts, without their signs, is only noise.
fn original_risk(names: [Text], rows: [List<F64>], exposure: Exposure) -> F64 {
  risk = max(variance(names, rows, exposure), 0.0).sqrt()
  gross = math.sum_of(names, name => {
    math.sum_of(exposure.amounts, held => if held.0 == name { held.1 } else { 0.0 }).abs()
  })

  if risk <= 1e-7 * gross { 0.0 } else { risk }
}

pub fn expect_promises(
  restored: PackedTable,
  names: [Text],
  rows: [List<F64>],
  exposures: [Exposure],
  tolerance: Tolerance,
) {
  expect restored.names() == names
  written_out = restored.rows()
  for i, a in names {
    expect written_out[i][i] == 1.0
    for j, b in names {
      expect written_out[i][j] == written_out[j][i]
      expect restored.correlation(a, b) == written_out[i][j]
      if i != j {
        expect (written_out[i][j] - rows[i][j]).abs() <= tolerance.correlation
      }
    }
  }

  for exposure in exposures {
    before = original_risk(names, rows, exposure)
    after = variance(names, written_out, exposure)
    expect after >= 0.0
    expect (after.sqrt() - before).abs() <= max(tolerance.risk * before, tolerance.risk_floor)
  }
}
