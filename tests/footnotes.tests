// How far off the text is, when its entries have to be moved.

import corrpack { PackedTable, to_csv }
import random
import ./exact
import ./reader
import ./tables { correlations_of, names_for, restore, table_of, with_hedges }
import ../samples/smooth
import ../samples/spreadsheet

// Each series is a point on a circle, and the two curves start an angle of 1 apart.
fn two_curves(months: Size, angle_per_month: F64) -> PackedTable {
  angles = List.filled_by(2 * months, at => angle_per_month * F64(at % months) + F64(at / months))
  restore(names_for(angles.size), table_of(angles.size, (i, j) => (angles[i] - angles[j]).cos()))
}

fn expect_footnote_never_rises(restored: PackedTable) {
  footnotes = List.filled_by(9, at => to_csv(restored, at + 1).footnote)
  expect footnotes.reversed().is_sorted()
}

test "the footnote of two forward curves never rises with more decimals" {
  (months, angle_per_month) = each((60, 0.0002), (24, 0.0005))
  expect_footnote_never_rises(two_curves(months, angle_per_month))
}

test "two forward curves are within 0.02 with two decimals" {
  (months, angle_per_month) = each((60, 0.0002), (24, 0.0005))
  spreadsheet.check(two_curves(months, angle_per_month), 2, 0.02)
}

type Curves = Int where 1 <= it <= 4
type Months = Int where 2 <= it <= 12
type Decimals = Int where 2 <= it <= 3

// The curves' months are shuffled, some are turned upside down, and single series are among them.
test "nearly pegged series are as close as if each curve shared one row" (
  count: Curves,
  months: Months,
  decimals: Decimals,
  seed: u16,
) {
  var rng = random.new(seed), series = List<(Int, Int, List<F64>)>()
  one = 10.pow(decimals)
  for curve in 0..count + 2 {
    var moves = List.filled_by(16, _ => rng.normal())
    for _ in 0..(if curve < count { months } else { 1 }) {
      moves = moves.map(move => move + rng.normal() * 0.5 / F64(one))
      series.push((curve, 2 * rng.below(2) - 1, copy moves))
    }
  }

  rng.shuffle(edit series)
  vectors = series.map(((_, sign, moves)) => moves.map(move => F64(sign) * move))
  restored = restore(names_for(series.size), correlations_of(vectors))

  // In the text to beat, each pair of curves has the middle of its correlations.
  var pairs = Map<(Int, Int), List<F64>>()
  for i, (a, a_sign, _) in series {
    for j, (b, b_sign, _) in series {
      pairs.get_or_insert((a, b), []).push(F64(a_sign * b_sign * one) * restored.entry(i, j))
    }
  }

  var shared = List.filled(count + 2, List.filled(count + 2, one)), distance = 0.0
  for (a, b), entries in pairs {
    (low, high) = (entries.min() else 0.0, entries.max() else 0.0)
    if a != b {
      shared[a][b] = ((low + high) / 2.0).round().to_int() else panic("it's finite")
    }

    distance = max(distance, max(high - F64(shared[a][b]), F64(shared[a][b]) - low))
  }

  expect exact.is_valid(shared)
  spreadsheet.check(restored, decimals, (distance + 0.01) / F64(one))
}

// Generated sizes lean small, where errors have no chance to add up, so these tests draw their own.
// One decimal is as hard for these markets as two are for the larger ones in slow/families.stet.
test "the rounding errors of a smooth market don't add up" {
  var rng = random.new(each(0..16))
  members = rng.between(50, 70)
  weight_step = (0.05 + 0.1 * rng.float()) / F64(members)
  spreadsheet.check(smooth.families(2, members, weight_step, rng.float()), 1, 0.25)
}

// Few factors leave the least room for rounding.
test "no entry is further off than the README's limit for any table" {
  var rng = random.new(each(0..16))
  restored = with_hedges(rng.between(2, 100), rng.between(2, 8), 1.0, edit rng)
  decimals = rng.between(1, 4)
  steps = 1.0 + 0.75 * F64(restored.size()).sqrt()
  spreadsheet.check(restored, decimals, steps * 0.1.powi(decimals))
}

type Series = Int where 4 <= it <= 12

// Every correlation is close to 0, ±0.5 or ±1. One decimal finds that table, which has many perfect
// hedges, where a search with two may not.
test "a text that's closest with fewer decimals still has as many as were asked for" (
  size: Series,
  seed: u16,
) {
  var rng = random.new(seed)
  vectors = List.filled_by(size, _ => {
    axis = rng.below(8)
    List.filled_by(4, at => {
      part = if axis >= 4 { 0.5 } else if at == axis { 1.0 } else { 0.0 }
      part.copysign(rng.normal()) + 0.003 * rng.normal()
    })
  })

  restored = restore(names_for(size), correlations_of(vectors))
  reader.expect_promises(restored, 2)
  expect_footnote_never_rises(restored)
}
