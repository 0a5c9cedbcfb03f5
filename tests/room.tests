// How much room the search needs. If some valid table is within 90% of each tolerance, encoding has
// to succeed, however impossible the original is.

import corrpack { Exposure, Table, Tolerance, encode }
import math
import random
import ./plain
import ./requests { spread }
import ./tables { correlations_of, names_for, table_of, with_followers }
import ./trips { expect_success }

const share = 0.9

test "three series that are all opposed" {
  correlation = each(0.56, 0.6, 0.8, 1.0)
  expect_success(table_of(3, (_, _) => -1.0), [], Tolerance { risk: 0.0, correlation })
}

// The nearest valid table has every correlation at -1 / (size - 1).
test "series that are all too opposed need a tenth more than their distance, and can't do with less" {
  size = each(3, 4, 7, 16)
  lowest = -1.0 / F64(size - 1)
  distance = each(1e-5, 0.01, 0.3, 1.0 + lowest)
  rows = table_of(size, (_, _) => lowest - distance)
  expect_success(rows, [], Tolerance { risk: 0.0, correlation: distance / share })

  too_little = Tolerance { risk: 0.0, correlation: 0.99 * distance }
  expect encode(Table.new(names_for(size), rows), [], too_little) fails :correlation_missed(_, _)
}

// Returns a valid table of this rank, in which these amounts are a perfect hedge.
fn valid_table(hedge: [F64], rank: Size, edit rng: random.Rng) -> List<List<F64>> {
  var vectors = List.filled(hedge.size, List<F64>())
  for _ in 0..rank {
    factor = hedge.map(_ => rng.normal())
    along = math.dot(factor, hedge) / math.dot(hedge, hedge)
    for row, amount in hedge { vectors[row].push(factor[row] - along * amount) }
  }

  // Scaling the series changes the sizes of the hedge's amounts, but not their signs.
  correlations_of(vectors)
}

type Series = Int where 3 <= it <= 10
type Samples = Int where 0 <= it <= 12
type Digits = Int where 0 <= it <= 5

test "a valid table within 90% of each tolerance is enough" (
  size: Series,
  samples: Samples,
  digits: Digits,
  seed: u16,
) {
  var rng = random.new(seed)
  hedge = List.filled_by(size, _ => rng.normal())
  rank = rng.between(1, size - 1)
  valid = valid_table(hedge, rank, edit rng)

  // Every entry is moved by the whole distance. If each move lowers the hedge's variance, there's
  // no valid table that's any nearer.
  distance = 0.1.powi(digits) * (0.1 + 0.9 * rng.float())
  noise = List.filled_by(size * size, _ => rng.normal())
  is_hardest = each(true, false)
  rows = table_of(size, (i, j) => {
    way = if is_hardest {
      -(hedge[i] * hedge[j])
    } else {
      noise[i * size + j] + noise[j * size + i]
    }

    (valid[min(i, j)][max(i, j)] + distance.copysign(way)).clamp(-1.0, 1.0)
  })

  names = names_for(size)
  var exposures = List<Exposure>(), risk = 0.0
  for number in 0..samples {
    held = rng.sample(names, rng.between(2, size))
    exposure = Exposure { name: "book {number}", amounts: held.map(name => (name, rng.normal())) }

    // The promise leaves out nearly perfect hedges, and a negative variance is refused.
    largest = exposure.amounts.map(((_, amount)) => amount.abs()).max() else 0.0
    before = plain.variance(names, rows, exposure)
    if before < (0.01 * largest).powi(2) { continue }
    after = max(plain.variance(names, valid, exposure), 0.0)
    risk = max(risk, ((after / before).sqrt() - 1.0).abs())

    // It also leaves out a risk that may hardly move, since a loading's step is too coarse for it.
    risk = max(risk, share * 1e-5 * largest / before.sqrt())
    exposures.push(exposure)
  }

  expect_success(rows, exposures, Tolerance { risk: risk / share, correlation: distance / share })
}

test "a peg's hedge is kept within its floor while the rest of the table is repaired" {
  rows = table_of(4, (i, j) => if i + j == 1 { 1.0 } else { -1.0 })
  peg = Exposure { name: "peg", amounts: [("s0", 1e6), ("s1", -1e6)] }
  expect_success(rows, [peg], Tolerance { risk: 0.01, correlation: 0.6, risk_floor: 1e3 })
}

// Unless settling ends them first, the rounds reach a valid table that's out of tolerance. Their
// push is then nothing, and rounding could make the request look hopeless.
test "a repair carries on when nothing is pushing back" {
  (a, b) = (-0.8940713852125816, 0.9503625493812624)
  rows: List<List<F64>> = [[1.0, -1.0, a], [-1.0, 1.0, b], [a, b, 1.0]]
  exposures = [
    Exposure { name: "pair", amounts: [("s0", -1.2494606621845779), ("s2", 0.12425416567319228)] },
    Exposure {
      name: "all",
      amounts: [
        ("s2", -0.12269011752821213),
        ("s0", -1.1384210021301322),
        ("s1", -0.972590998149392),
      ],
    },
  ]

  expect_success(rows, exposures, Tolerance {
    risk: 0.0031494706709680464 / share,
    correlation: 0.013171497445885194 / share,
  })
}

// With 0.2 for both of the third series' correlations, the table is valid.
test "a close hedge is kept though its two series disagree about a third" {
  rows: List<List<F64>> = [[1.0, 0.9999, 0.4], [0.9999, 1.0, 0.0], [0.4, 0.0, 1.0]]
  expect_success(rows, [spread("s0", "s1")], Tolerance { risk: 0.01, correlation: 0.2 / share })
}

// The spread lets its correlation move by about 1e-7, which is only a few of a loading's steps.
test "a close hedge is kept when the repaired vectors are rounded" {
  angles = [0.0, 0.99994.acos(), 0.4449, 0.0184]
  rows =
    table_of(4, (i, j) => (angles[i] - angles[j]).cos().round_to(if i + j == 1 { 5 } else { 3 }))
  expect_success(rows, [spread("s0", "s1")], Tolerance { risk: 0.001, correlation: 0.0006 })
}

test "it's enough too when the samples are close hedges" (size: Series, digits: Digits, seed: u16) {
  var rng = random.new(seed)
  (valid, followers) = with_followers(size, edit rng)

  // A spread's own correlation moves far less than the others, so that it stays a close hedge.
  distance = 0.1.powi(digits) * (0.1 + 0.9 * rng.float())
  spread_share = 0.3 * 0.1.pow(3.5 * rng.float())
  noise = List.filled_by(size * size, _ => rng.normal())
  rows = table_of(size, (i, j) => {
    entry = valid[min(i, j)][max(i, j)]
    is_spread = (i - j).abs() == 1 and followers.has(max(i, j))
    move = if is_spread { min(distance, spread_share * (1.0 - entry)) } else { distance }
    (entry + move.copysign(noise[i * size + j] + noise[j * size + i])).clamp(-1.0, 1.0)
  })

  // Each spread's amounts are 1e6. One that's nearly perfect needs a floor of a thousandth of that.
  names = names_for(size)
  risk_floor = each(0.0, 1e3)
  var exposures = List<Exposure>(), risk = 0.0
  for row in followers {
    exposure = spread("s{row}", "s{row - 1}")
    before = plain.variance(names, rows, exposure).sqrt()
    if before < 1e4 and risk_floor == 0.0 { continue }
    moved = max((plain.variance(names, valid, exposure).sqrt() - before).abs(), share * 10.0)
    if moved > share * risk_floor { risk = max(risk, moved / before) }
    exposures.push(exposure)
  }

  tolerance = Tolerance { risk: risk / share, correlation: distance / share, risk_floor }
  expect_success(rows, exposures, tolerance)
}

// It needs a `correlation` of about 0.139, so this asks more than the rule of 90% does. It fails if
// settling stretches vectors that it should turn, or doesn't get its last try.
test "a repair can use nearly all of each tolerance" {
  rows: List<List<F64>> = [[1.0, 0.99, -0.3], [0.99, 1.0, -0.7], [-0.3, -0.7, 1.0]]
  expect_success(rows, [spread("s0", "s1")], Tolerance { risk: 0.001, correlation: 0.14 })
}

// A valid table of two factors is within 90% of each limit. But the tenth that's left of the
// spread's limit is less than one step of a loading, so rounding the vectors can break it.
test "it's enough at a correlation of 1e-6, where rounding is too coarse for a close hedge" {
  (first, second, close, risk) = each(
    (-0.26652114446028813, -0.2780922954330426, 0.999927856396319, 0.0010894471586855073),
    (0.5906559546513771, 0.5805470083240145, 0.9999224000881143, 0.0009757726506870805),
    (-0.6733821899617575, -0.6631664855560679, 0.9999058635201571, 0.0007287960750637616),
  )
  rows: List<List<F64>> = [[1.0, first, second], [first, 1.0, close], [second, close, 1.0]]
  expect_success(rows, [spread("s2", "s1")], Tolerance { risk, correlation: 1e-6 })
}
