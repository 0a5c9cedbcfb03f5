import ./exposure { Exposure }
import ./tolerance { Tolerance }

fn pair(correlation: F64) -> Matrix { [[1.0, correlation], [correlation, 1.0]] }

// The hedge's variance is 2 - 2 * correlation, so its risk is 1 in the original.
fn expect_range(tolerance: Tolerance, low: F64, high: F64) {
  original = Table.new(["a", "b"], pair(0.5))
  hedge = Exposure { name: "hedge", amounts: [("a", 1.0), ("b", -1.0)] }
  goal = Goal.new(original, [hedge], tolerance)
  var limits = Limits.new(goal, 0.5) else panic("there's room")
  for (target, expected) in [(1.0, high), (-1.0, low), (0.5, 0.5)] {
    near = limits.nearest(pair(target))
    expect near[0][0] == 1.0 and near[0][1] == near[1][0] and near[0][1].is_near(expected, 1e-3)

    // No table within the limits lies further in the target's direction than the nearest.
    step = target - near[0][1]
    expect limits.ceiling([[0.0, step], [step, 0.0]]).is_near(2.0 * step * near[0][1], 1e-9)
  }
}

test "the nearest table is at the edge of whichever limit is tighter" {
  expect_range(Tolerance { risk: 1.0, correlation: 0.2 }, 0.4, 0.6)
  expect_range(Tolerance { risk: 0.2, correlation: 2.0 }, 0.395, 0.595)
}

test "a limit that rounding would break has no room to aim at" {
  original = Table.new(["a", "b"], pair(0.5))
  both = Exposure { name: "both", amounts: [("a", 1.0), ("b", 1.0)] }
  one = Exposure { name: "one", amounts: [("a", 1.0)] }
  no_risk = Tolerance { risk: 0.0, correlation: 0.1 }
  expect Limits.new(Goal.new(original, [both], no_risk), 1.0) is none
  expect Limits.new(Goal.new(original, [one], no_risk), 1.0) is not none
  expect Limits.new(Goal.new(original, [], Tolerance { risk: 0.1, correlation: 1e-9 }), 1.0) is none
}
