import random
import ./exposure { Exposure }
import ./original { Table }
import ./packing { Bases, Packing }
import ./tolerance { Tolerance }

// With no limit on its rounds, this would never end otherwise.
test "it sees for itself that a request is hopeless" {
  opposed = Table.new(["a", "b", "c"], [[1.0, -1.0, -1.0], [-1.0, 1.0, -1.0], [-1.0, -1.0, 1.0]])
  expect repair(Goal.new(opposed, [], Tolerance { risk: 0.0, correlation: 0.45 }), 1 << 50) is none

  // Each pair's risk of 2 holds its correlation near -1.
  pairs = [("a", "b"), ("b", "c"), ("a", "c")].map(((long, short)) => Exposure {
    name: "pair",
    amounts: [(long, 1.0), (short, -1.0)],
  })

  expect repair(Goal.new(opposed, pairs, Tolerance { risk: 0.1, correlation: 2.0 }), 1 << 50)
    is none
}

// Repairs a table whose first two series are hedged, and differ about each other series by the gap.
// They can't differ by more than their hedge's risk, and the entries can't quite make up the rest.
fn repair_torn(size: Size, hedged: F64, gap: F64) -> Directions? {
  var rng = random.new(1)
  sign = hedged.sign()
  names = List.filled_by(size, row => "s{row}")
  apart = List.filled_by(size, _ => gap.copysign(rng.normal()))
  rows = List.filled_by(size, i => List.filled_by(size, j => {
    (low, high) = (min(i, j), max(i, j))
    if i == j { return 1.0 }
    if high == 1 { return hedged }
    if low == 1 { sign * (0.3 + apart[high]) } else { 0.3 }
  }))

  hedge = Exposure { name: "hedge", amounts: [("s0", 1e6), ("s1", -sign * 1e6)] }
  tolerance = Tolerance { risk: 0.01, correlation: 0.49 * gap, risk_floor: 1e3 }
  repair(Goal.new(Table.new(names, rows), [hedge], tolerance), 1 << 50)
}

// These run out of steps if it takes hundreds of rounds.
test "it sees at once that a peg's two rows can't agree" {
  expect repair_torn(200, 1.0, 0.01) is none
}

test "it soon sees that any close hedge's rows can't agree" {
  hedged = each(1.0, -1.0) * each(1.0, 1.0 - 5e-7)
  expect repair_torn(150, hedged, each(0.01, 0.05)) is none
}

// The spread's limit leaves less room than one step of a loading, so settling never finishes.
test "without early steering, it splits the factors of a table that rounding would spoil" {
  (a, b, close, risk) = each(
    (-0.26652114446028813, -0.2780922954330426, 0.999927856396319, 0.0010894471586855073),
    (0.5906559546513771, 0.5805470083240145, 0.9999224000881143, 0.0009757726506870805),
    (-0.6733821899617575, -0.6631664855560679, 0.9999058635201571, 0.0007287960750637616),
  )
  source = Table.new(["a", "b", "c"], [[1.0, a, b], [a, 1.0, close], [b, close, 1.0]])
  hedge = Exposure { name: "hedge", amounts: [("c", 1e6), ("b", -1e6)] }
  goal = Goal.new(source, [hedge], Tolerance { risk, correlation: 1e-6 })
  found = repair_nearby(goal, round_limit(3)) else panic("there's a valid table")
  expect Packing.new(goal, found, Bases.zero(goal)).is_within_tolerance
}
