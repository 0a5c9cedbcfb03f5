// A refusal has to name what's in the way, since that's what the caller will change.

import corrpack { Exposure, Table, Tolerance, encode }
import random
import ./requests { spread }
import ./tables { names_for, table_of, with_followers }

test "a correlation that can't be kept isn't blamed on an exposure" {
  opposed = Table.new(names_for(3), table_of(3, (_, _) => -1.0))
  expect encode(opposed, [spread("s1", "s2")], Tolerance { risk: 0.2, correlation: 0.6 }) succeeds

  too_tight = Tolerance { risk: 0.2, correlation: 0.4 }
  expect encode(opposed, [spread("s1", "s2")], too_tight) fails :correlation_missed(_, _)
}

test "a peg's hedge that has no floor isn't blamed on anything else" {
  source = Table.new(names_for(4), table_of(4, (i, j) => if i + j == 1 { 1.0 } else { -1.0 }))
  tolerance = Tolerance { risk: 0.2, correlation: 0.6 }
  expect encode(source, [spread("s2", "s3")], tolerance) succeeds

  peg = Exposure { ..spread("s0", "s1"), name: "peg" }
  exposures: List<Exposure> = each([peg], [spread("s2", "s3"), peg], [peg, spread("s2", "s3")])
  expect encode(source, exposures, tolerance) fails :risk_missed("peg")
}

type Series = Int where 2 <= it <= 10

// The first three series hold the one obstacle. The others are impossible too, but they and their
// spreads have room enough.
test "a refusal names the one obstacle, wherever it is among the rest" (others: Series, seed: u16) {
  var rng = random.new(seed)
  (valid, followers) = with_followers(others, edit rng)
  noise = List.filled_by(others, _ => rng.normal())

  // The first two disagree about the third by twice the gap. A gap of 0.2 can be mended, but only
  // by lowering their own correlation to where their spread can't follow. A gap of 1 can't.
  gap = each(0.2, 1.0)
  first_three = [[1.0, 0.999, gap], [0.999, 1.0, -gap], [gap, -gap, 1.0]]
  rows = table_of(3 + others, (i, j) => {
    (low, high) = (min(i, j) - 3, max(i, j) - 3)
    if high < 0 { return first_three[i][j] }
    if low < 0 { return 0.0 }
    move = if high == low + 1 { 0.0 } else { 0.1.copysign(noise[low] * noise[high]) }
    (valid[low][high] + move).clamp(-1.0, 1.0)
  })

  source = Table.new(names_for(rows.size), rows)
  tolerance = Tolerance { risk: 0.01, correlation: 0.12, risk_floor: 1e3 }
  var exposures = followers.map(row => spread("s{3 + row}", "s{2 + row}"))
  exposures.push(Exposure { ..spread("s0", "s1"), name: "obstacle" })
  rng.shuffle(edit exposures)
  if gap == 1.0 {
    expect encode(source, exposures, tolerance) fails :correlation_missed(_, _)
  } else {
    expect encode(source, exposures, tolerance) fails :risk_missed("obstacle")
    expect encode(source, exposures.filter(held => held.name != "obstacle"), tolerance) succeeds
  }
}

// Either of the two spreads can be kept, but no valid table keeps both. The risk of `ab` is 14% of
// its amounts, and that of `bc` is 20%.
fn torn() -> Table {
  Table.new(["a", "b", "c"], [[1.0, 0.99, 0.8], [0.99, 1.0, 0.98], [0.8, 0.98, 1.0]])
}

fn two_spreads(ab: F64, bc: F64) -> List<Exposure> {
  [
    Exposure { name: "ab", amounts: [("a", ab), ("b", -ab)] },
    Exposure { name: "bc", amounts: [("b", bc), ("c", -bc)] },
  ]
}

test "the closer hedge is named, in dollars, thousands or millions" {
  unit = each(1.0, 1e3, 1e6)
  samples = two_spreads(1_000_000.0 / unit, 1_100_000.0 / unit)
  tolerance = Tolerance { risk: 0.01, correlation: 0.06 }
  for sample in samples { expect encode(torn(), [sample], tolerance) succeeds }
  expect encode(torn(), each(samples, samples.reversed()), tolerance) fails :risk_missed("ab")
}

test "neither the units nor the sizes of the samples change which is named" (seed: u16) {
  var rng = random.new(seed)
  unit = 10.0.pow(200.0 * rng.float() - 100.0)
  var samples = two_spreads(unit * (1.0 + 3.0 * rng.float()), unit * (1.0 + 3.0 * rng.float()))

  // These have no risk to lose, so they're never to blame.
  samples.push(Exposure { name: "nothing", amounts: [] })
  samples.push(Exposure { name: "outright", amounts: [("c", unit * rng.normal())] })
  rng.shuffle(edit samples)
  tolerance = Tolerance { risk: 0.01, correlation: 0.06, risk_floor: each(0.0, 1e-3 * unit) }
  expect encode(torn(), samples, tolerance) fails :risk_missed("ab")
}
