// A peg that's estimated in floats comes out a hair under 1 on some days. That much is only noise.

import corrpack { Exposure, PackedTable, Table, Tolerance, decode, encode }
import math
import random
import ./requests { everyday, exactly, guaranteed }
import ./tables { names_for, pair_and_brent }
import ./trips { round_trip }

const hedge = Exposure { name: "peg", amounts: [("euro", 1e6), ("krone", -1e6)] }

test "a peg's hedge has no risk when its correlation is only a hair under 1" {
  between = each(1.0, 0.9999999999999999, 0.9999999999999998, 0.999999999999999)
  source = pair_and_brent("euro", "krone", between)
  expect decode(encode(source, [hedge], everyday).bytes).risk(hedge) == 0.0
  expect source.risk(hedge) == 0.0
}

test "a risk that's more than noise is still held to the tolerance" {
  source = pair_and_brent("euro", "krone", 0.999999999999)
  expect source.risk(hedge).to_fixed(3) == "1.414"
  expect encode(source, [hedge], Tolerance { ..everyday, risk_floor: 1_000.0 }) succeeds

  risk = source.risk(hedge)
  kept = encode(source, [hedge], everyday).restored.risk(hedge) catch :risk_missed("peg") { risk }
  expect kept.is_near(risk, 0.01 * risk)
}

type Amount = Int where -9 <= it <= 9

// The hedge is split into two amounts for the euro, which mustn't both count toward the limit.
test "a risk counts as 0 up to 1e-7 of the amounts, and no further" (split: Amount, seed: u8) {
  var rng = random.new(seed)
  amount = 10.0.powi(rng.between(-100, 100)) * (1.0 + rng.float())
  size = 1.0.ldexp(amount.frexp().1)
  (first, rest) = (F64(split) * size, amount - F64(split) * size)
  held = Exposure {
    name: "peg",
    amounts: [("euro", first), ("krone", -(first + rest)), ("euro", rest)],
  }

  // The limit is a risk of 2e-7 for each unit, which a correlation of 1 - 2e-14 gives.
  expect pair_and_brent("euro", "krone", 1.0 - 1.95e-14).risk(held) == 0.0
  just_over = pair_and_brent("euro", "krone", 1.0 - 2.05e-14)
  expect just_over.risk(held).is_near(2.025e-7 * amount, 0.01e-7 * amount)
}

type Series = Int where 2 <= it <= 10
type Window = Int where 2 <= it <= 30

// Several series may follow one another, each at its own scale and sign, and with a trace of noise.
test "pegs that are estimated in floats keep their hedges, day after day" (
  size: Series,
  window: Window,
  seed: u16,
) {
  var rng = random.new(seed), yesterday = PackedTable.empty()
  names = names_for(size)
  pegged = rng.sample(List.filled_by(size, row => row), rng.between(2, min(size, 4)))
  scales = pegged.map(_ => (0.1 + 9.0 * rng.float()).copysign(rng.normal()))
  var samples = List.filled_by(pegged.size - 1, at => {
    other = rng.below(at + 1)
    amounts = [
      (names[pegged[at + 1]], 1e6.copysign(scales[at + 1])),
      (names[pegged[other]], 1e6.copysign(-scales[other])),
    ]

    Exposure { name: "peg", amounts }
  })

  rng.shuffle(edit samples)
  noise = each(0.0, 3e-8)
  tolerance = each(everyday, guaranteed)
  for _ in 0..2 {
    var moves = List.filled_by(size, _ => List.filled_by(window, _ => rng.normal()))
    anchor = moves[0].map(move => move / math.dot(moves[0], moves[0]).sqrt())
    for at, row in pegged {
      moves[row] =
        anchor.map(move => scales[at] * (move + noise * rng.float() / F64(window).sqrt()))
    }

    lengths = moves.map(series => math.dot(series, series).sqrt())
    rows = List.filled_by(size, i => {
      List.filled_by(size, j => math.dot(moves[i], moves[j]) / (lengths[i] * lengths[j]))
    })

    yesterday = round_trip(names, rows, samples, tolerance, yesterday).restored
    expect samples.all(sample => yesterday.risk(sample) == 0.0)
  }
}

test "a hedge of one series with two that are pegged to it has no risk either" {
  gap = each(0.0, 2e-16, 1e-14)
  rows: List<List<F64>> = [
    [1.0, 0.3, 0.3, 0.3],
    [0.3, 1.0, 1.0 - gap, 1.0 - gap],
    [0.3, 1.0 - gap, 1.0, 1.0 - gap],
    [0.3, 1.0 - gap, 1.0 - gap, 1.0],
  ]

  both = Exposure { name: "both", amounts: [("s1", 2e6), ("s2", -1e6), ("s3", -1e6)] }
  restored = round_trip(names_for(4), rows, [both], each(everyday, guaranteed)).restored
  expect restored.risk(both) == 0.0
}

// Its risk counts as 0, but no valid table gives it less than the difference of its amounts.
test "a peg's hedge whose amounts differ by a trace needs a floor" {
  uneven = Exposure { name: "uneven", amounts: [("euro", 1e6), ("krone", -999_999.9)] }
  source = pair_and_brent("euro", "krone", 1.0)
  expect encode(source, [uneven], everyday) fails :risk_missed("uneven")
  expect encode(source, [uneven], Tolerance { ..everyday, risk_floor: 1.0 }) succeeds
}

// The limit on noise is about 0.2 for these amounts.
test "a small risk counts as 0 in the original, and never in the restored table" {
  source = Table.new(["euro", "krone"], [[1.0, 1.0], [1.0, 1.0]])
  restored = encode(source, [], exactly).restored
  uneven = Exposure { name: "uneven", amounts: [("euro", 1e6), ("krone", -999_999.9)] }
  expect source.risk(uneven) == 0.0
  expect restored.risk(uneven).to_fixed(6) == "0.100000"
}
