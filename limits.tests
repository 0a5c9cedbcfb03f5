import ./exposure { Exposure }
import ./tolerance { Tolerance }

fn pair(correlation: F64) -> Matrix { [[1.0, correlation], [correlation, 1.0]] }

// The hedge's variance is 2 - 2 * correlation, so its risk is 1 in the original.
fn expect_range(tolerance: Tolerance, low: F64, high: F64) {
  original = Table.new(["a", "b"], pair(0.5))
  hedge = Exposure { name: "hedge", amounts: [("a", 1.0), ("b", -1.0)] }
  goal = Goal.new(original, [hedge], tolerance)
  var limits = Limits.new(goal, 0.5) else panic("there's room")
  for (target, expected) in [(1.0, high), (-1.0, low), (0.5, 0.5)] {
    near = limits.nearest(pair(target))
    expect near[0][0] == 1.0 and near[0][1] == near[1][0] and near[0][1].is_near(expected, 1e-3)

    // No table within the limits lies further in the target's direction than the nearest.
    step = target - near[0][1]
    expect limits.ceiling([[0.0, step], [step, 0.0]]).is_near(2.0 * step * near[0][1], 1e-9)
  }
}

test "the nearest table is at the edge of whichever limit is tighter" {
  expect_range(Tolerance { risk: 1.0, correlation: 0.2 }, 0.4, 0.6)
  expect_range(Tolerance { risk: 0.2, correlation: 2.0 }, 0.395, 0.595)
}

test "a limit that rounding would break has no room to aim at" {
  original = Table.new(["a", "b"], pair(0.5))
  both = Exposure { name: "both", amounts: [("a", 1.0), ("b", 1.0)] }
  one = Exposure { name: "one", amounts: [("a", 1.0)] }
  no_risk = Tolerance { risk: 0.0, correlation: 0.1 }
  expect Limits.new(Goal.new(original, [both], no_risk), 1.0) is none
  expect Limits.new(Goal.new(original, [one], no_risk), 1.0) is not none
  expect Limits.new(Goal.new(original, [], Tolerance { risk: 0.1, correlation: 1e-9 }), 1.0) is none
}

type Held = Int where 2 <= it <= 100

// The README's exceptions end at a risk of a hundredth of the largest amount, that may move by
// 1e-5.
test "the tightest limit that the rule of 90% covers has room, however many series it holds" (
  half: Held,
  amount: u32,
) {
  size = 2 * half
  names = List.filled_by(size, row => "s{row}")
  original = Table.new(names, List.filled(size, List.filled(size, 1.0)))
  largest = 1.0 + F64(amount) / F64(1 << 32)
  terms = List.filled_by(size, row => Term { row, weight: largest.copysign(F64(row - half) + 0.5) })
  aim = Aim { terms, risk: 0.01 * largest, allowance: 1e-5 * largest }
  expect Limits.new(Goal { original, aims: [aim], entry_allowance: 0.1 }, 0.9) is not none
}
