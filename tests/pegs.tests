// A peg that's estimated in floats comes out a hair under 1 on some days. That much is only noise.

import corrpack { Exposure, Table, Tolerance, decode, encode }

const everyday = Tolerance { risk: 0.01, correlation: 0.1 }
const hedge = Exposure { name: "peg", amounts: [("euro", 1e6), ("krone", -1e6)] }

fn pegged_at(correlation: F64) -> Table {
  Table.new(
    ["euro", "krone", "brent"],
    [[1.0, correlation, 0.3], [correlation, 1.0, 0.3], [0.3, 0.3, 1.0]],
  )
}

test "a peg's hedge has no risk when its correlation is only a hair under 1" {
  source = pegged_at(each(1.0, 0.9999999999999999, 0.9999999999999998, 0.999999999999999))
  expect decode(encode(source, [hedge], everyday).bytes).risk(hedge) == 0.0
  expect source.risk(hedge) == 0.0
}

test "a risk that's more than noise is still held to the tolerance" {
  source = pegged_at(0.999999999999)
  expect source.risk(hedge).to_fixed(3) == "1.414"
  expect encode(source, [hedge], Tolerance { ..everyday, risk_floor: 1_000.0 }) succeeds

  restored = encode(source, [hedge], everyday).restored catch :risk_missed("peg") { return }
  expect restored.risk(hedge).is_near(source.risk(hedge), 0.01 * source.risk(hedge))
}
