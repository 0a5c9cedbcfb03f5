import ./exposure { Exposure }
import ./original { Table }
import ./tolerance { Tolerance }

// With no limit on its rounds, this would never end otherwise.
test "it sees for itself that a request is hopeless" {
  opposed = Table.new(["a", "b", "c"], [[1.0, -1.0, -1.0], [-1.0, 1.0, -1.0], [-1.0, -1.0, 1.0]])
  expect repair(Goal.new(opposed, [], Tolerance { risk: 0.0, correlation: 0.45 }), 1 << 50) is none

  // Each pair's risk of 2 holds its correlation near -1.
  pairs = [("a", "b"), ("b", "c"), ("a", "c")].map(((long, short)) => Exposure {
    name: "pair",
    amounts: [(long, 1.0), (short, -1.0)],
  })

  expect repair(Goal.new(opposed, pairs, Tolerance { risk: 0.1, correlation: 2.0 }), 1 << 50)
    is none
}

// The pegged series' rows differ by 0.01, which the entries can't quite make up.
test "it sees at once that a peg's two rows can't agree" {
  size = 200
  names = List.filled_by(size, row => "s{row}")
  rows = List.filled_by(size, i => List.filled_by(size, j => {
    (low, high) = (min(i, j), max(i, j))
    if i == j or high == 1 {
      1.0
    } else if low == 1 and high % 2 == 0 {
      0.31
    } else if low == 1 {
      0.29
    } else {
      0.3
    }
  }))

  peg = Exposure { name: "peg", amounts: [("s0", 1e6), ("s1", -1e6)] }
  tolerance = Tolerance { risk: 0.01, correlation: 0.0049, risk_floor: 1e3 }
  expect repair(Goal.new(Table.new(names, rows), [peg], tolerance), 1 << 50) is none
}
