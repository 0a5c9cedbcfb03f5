import random
import ./exposure { Exposure }
import ./original { Table }
import ./tests/requests { spread }
import ./tests/tables { names_for, table_of, with_followers }
import ./tolerance { Tolerance }

type Series = Int where 2 <= it <= 8

test "the slope says how the height changes" (size: Series, seed: u8) {
  var rng = random.new(seed)
  (rows, followers) = with_followers(size, edit rng)
  original = Table.new(names_for(size), rows)
  samples = followers.map(row => spread("s{row}", "s{row - 1}"))
  goal = Goal.new(original, samples, Tolerance { risk: 0.01, correlation: 0.1 })
  frame = Stiffness.new(goal) else panic("the limits are ordinary ones")

  vectors = List.filled_by(size, _ => List.filled_by(3, _ => rng.normal()))
  point = frame.point_of(vectors)
  (row, factor) = (rng.below(size), rng.below(3))
  expect frame.vectors_at(point)[row][factor].is_near(vectors[row][factor], 1e-9)

  heights = [-1e-4, 1e-4].map(step => {
    var moved = copy point
    moved[row][factor] += step
    survey(moved, frame, goal).height
  })

  slope = survey(point, frame, goal).slope[row][factor]
  expect ((heights[1] - heights[0]) / 2e-4).is_near(slope, 1e-3 * (1.0 + slope.abs()))
}

// The repair only comes to this after all else has failed, so few other tests reach it.
test "with a factor for each series, it finds a table from a poor start" (size: Series, seed: u16) {
  var rng = random.new(seed)
  (valid, followers) = with_followers(size, edit rng)
  noise = List.filled_by(size, _ => rng.normal())
  rows = table_of(size, (i, j) => {
    is_spread = (i - j).abs() == 1 and followers.has(max(i, j))
    (valid[i][j] + if is_spread { 0.0 } else { 0.3.copysign(noise[i] * noise[j]) }).clamp(-1.0, 1.0)
  })

  original = Table.new(names_for(size), rows)
  samples: List<Exposure> = followers.map(row => spread("s{row}", "s{row - 1}"))
  tolerance = Tolerance { risk: 0.01, correlation: 0.3 / 0.9, risk_floor: 1e3 }
  goal = Goal.new(original, samples, tolerance)
  found = steer(List.filled(size, [1.0]), size, goal, 1_000) else panic("there's a valid table")
  for aim in goal.aims {
    expect found.measure(aim.terms).risk.is_near(aim.risk, aim.allowance)
  }

  for i, vector in found.vectors {
    for j in 0..i {
      expect math.dot(vector, found.vectors[j]).is_near(rows[i][j], tolerance.correlation)
    }
  }
}
