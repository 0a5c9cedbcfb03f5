import ./exposure { Exposure }
import ./original { Table }
import ./tolerance { Tolerance }

// With no limit on its rounds, this would never end otherwise.
test "it sees for itself that a request is hopeless" {
  opposed = Table.new(["a", "b", "c"], [[1.0, -1.0, -1.0], [-1.0, 1.0, -1.0], [-1.0, -1.0, 1.0]])
  expect repair(Goal.new(opposed, [], Tolerance { risk: 0.0, correlation: 0.45 }), 1 << 50) is none

  // Each pair's risk of 2 holds its correlation near -1.
  pairs = [("a", "b"), ("b", "c"), ("a", "c")].map(((long, short)) => Exposure {
    name: "pair",
    amounts: [(long, 1.0), (short, -1.0)],
  })

  expect repair(Goal.new(opposed, pairs, Tolerance { risk: 0.1, correlation: 2.0 }), 1 << 50)
    is none
}
