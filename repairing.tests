import random
import ./exposure { Exposure }
import ./original { Table }
import ./tolerance { Tolerance }

// With no limit on its rounds, this would never end otherwise.
test "it sees for itself that a request is hopeless" {
  opposed = Table.new(["a", "b", "c"], [[1.0, -1.0, -1.0], [-1.0, 1.0, -1.0], [-1.0, -1.0, 1.0]])
  expect repair(Goal.new(opposed, [], Tolerance { risk: 0.0, correlation: 0.45 }), 1 << 50) is none

  // Each pair's risk of 2 holds its correlation near -1.
  pairs = [("a", "b"), ("b", "c"), ("a", "c")].map(((long, short)) => Exposure {
    name: "pair",
    amounts: [(long, 1.0), (short, -1.0)],
  })

  expect repair(Goal.new(opposed, pairs, Tolerance { risk: 0.1, correlation: 2.0 }), 1 << 50)
    is none
}

// The pegged series' rows differ by 0.01, which the entries can't quite make up.
test "it sees at once that a peg's two rows can't agree" {
  size = 200
  names = List.filled_by(size, row => "s{row}")
  rows = List.filled_by(size, i => List.filled_by(size, j => {
    (low, high) = (min(i, j), max(i, j))
    if i == j or high == 1 {
      1.0
    } else if low == 1 and high % 2 == 0 {
      0.31
    } else if low == 1 {
      0.29
    } else {
      0.3
    }
  }))

  peg = Exposure { name: "peg", amounts: [("s0", 1e6), ("s1", -1e6)] }
  tolerance = Tolerance { risk: 0.01, correlation: 0.0049, risk_floor: 1e3 }
  expect repair(Goal.new(Table.new(names, rows), [peg], tolerance), 1 << 50) is none
}

// Two series that move as one can't differ about a third by more than their hedge's risk.
test "it soon sees that any close hedge's rows can't agree" {
  var rng = random.new(1)
  size = 150
  gap = each(0.01, 0.05)
  sign = each(1.0, -1.0)
  closeness = each(1.0, 1.0 - 5e-7)
  names = List.filled_by(size, row => "s{row}")
  apart = List.filled_by(size, _ => gap.copysign(rng.normal()))
  rows = List.filled_by(size, i => List.filled_by(size, j => {
    (low, high) = (min(i, j), max(i, j))
    if i == j { return 1.0 }
    if high == 1 { return sign * closeness }
    if low == 1 { sign * (0.3 + apart[high]) } else { 0.3 }
  }))

  hedge = Exposure { name: "hedge", amounts: [("s0", 1e6), ("s1", -sign * 1e6)] }
  tolerance = Tolerance { risk: 0.01, correlation: 0.49 * gap, risk_floor: 1e3 }
  expect repair(Goal.new(Table.new(names, rows), [hedge], tolerance), 1 << 50) is none
}
