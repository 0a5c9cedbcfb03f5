// Rounds the vectors that were fitted to a table, and gives each only the precision that it needs.
//
// Every vector starts as its base, which costs nothing to store. While a correlation, a risk or the
// guarantee is out of tolerance, the vectors that are most to blame are rounded again with a finer
// step.
//
// Some limits need more than the finest step. For those, `with_full_length` and `split_finely`
// first give the vectors extra factors, which make up for what that step would lose.

import math
import ./archive { Change, Code, Level }
import ./directions { Directions, as_floats }
import ./goal { Aim, Goal }
import ./headroom { Headroom }
import ./matrix { add_scaled }
import ./packed { Vector, factor_count, unit, unit_squared }

// Returns changes that take the bases toward the targets, none of which may be longer than 1, and
// whether they meet the goal, and the guarantee if `headroom` is given.
pub fn round(
  goal: Goal,
  targets: Directions,
  bases: [Vector],
  headroom: Headroom? = none,
) -> (List<Change>, Bool) {
  var draft = Draft {
    changes: List.filled(bases.size, Change.empty()),
    rounded: Directions.of(bases, targets.factors),
    is_unchecked: List.filled(bases.size, true),
  }

  // The rest are still mended after one miss is stuck, so that a failure names the real obstacle.
  var is_stuck = false
  loop {
    // Correlations go first, since mending them mends most risks too.
    var blame = Blame { rows: List.filled(bases.size, false) }
    draft.blame_entries(goal, targets, edit blame)
    if not blame.rows.has(true) {
      for aim in goal.aims { draft.blame_risk(aim, targets, edit blame) }
    }

    // This goes last, as it costs the cube of the number of series.
    if headroom is some(room) and not blame.rows.has(true) {
      draft.blame_guarantee(room, targets, edit blame)
    }

    if blame.is_stuck { is_stuck = true }
    if not blame.rows.has(true) { return (draft.changes, not is_stuck) }
    for row, is_blamed in blame.rows {
      if is_blamed { draft.refine(row, targets.vectors[row], bases[row]) }
    }

    draft.is_unchecked = blame.rows
  }
}

type Blame {
  rows: List<Bool>,        // Those that need a finer step.
  is_stuck: Bool = false,  // Whether something is out of tolerance that no finer step would help.
}

type Draft {
  changes: List<Change>,
  rounded: Directions,       // The vectors that the changes give.
  is_unchecked: List<Bool>,  // Whether each vector has moved since its correlations were checked.
}

fn Draft.can_refine(self, row: Size) -> Bool { @changes[row].level > 0 }

// Blames one of the two rows of each correlation that's out of tolerance.
simd fn Draft.blame_entries(self, goal: Goal, targets: Directions, edit blame: Blame) {
  vectors = @rounded.vectors
  for i, vector in vectors {
    if not @is_unchecked[i] { continue }
    for j, entry in goal.original.row(i) {
      if blame.rows[i] { break }
      if blame.rows[j] or (j >= i and @is_unchecked[j]) { continue }
      rounded = math.dot(vector, vectors[j])
      if (rounded - entry).abs() <= goal.entry_allowance { continue }

      // The worse row is the one whose target would bring the correlation closer.
      miss_without_i = (math.dot(targets.vectors[i], vectors[j]) - entry).abs()
      miss_without_j = (math.dot(vector, targets.vectors[j]) - entry).abs()
      (worse, better) = if miss_without_i <= miss_without_j { (i, j) } else { (j, i) }
      if @can_refine(worse) {
        blame.rows[worse] = true
      } else if @can_refine(better) {
        blame.rows[better] = true
      } else {
        blame.is_stuck = true
      }
    }
  }
}

// If the risk is out of tolerance, blames the rows whose rounding pushed it furthest that way.
simd fn Draft.blame_risk(self, aim: Aim, targets: Directions, edit blame: Blame) {
  var reading = @rounded.measure(aim.terms)
  miss = reading.risk - aim.risk
  if miss.abs() <= aim.allowance { return }

  // The rounded variance less the targets' is exactly the sum of these shares.
  add_scaled(edit reading.totals, targets.measure(aim.terms).totals, 1.0)
  var shares = List<(Size, F64)>(), largest = 0.0
  for term in aim.terms {
    if not @can_refine(term.row) { continue }
    rounded = @rounded.vectors[term.row]
    target = targets.vectors[term.row]
    shared = math.dot(rounded, reading.totals) - math.dot(target, reading.totals)
    own = math.dot(target, target) - math.dot(rounded, rounded)
    share = miss.sign() * term.weight * (shared + term.weight * own)
    shares.push((term.row, share))
    largest = max(largest, share)
  }

  if largest == 0.0 { blame.is_stuck = true }
  for (row, share) in shares {
    if share > largest / 2.0 { blame.rows[row] = true }
  }
}

// If the guarantee isn't established, blames the rows whose rounding uses the most of its room.
fn Draft.blame_guarantee(self, headroom: Headroom, targets: Directions, edit blame: Blame) {
  if headroom.admits(@rounded) { return }

  shares = List.filled_by(@changes.size, row => {
    if @can_refine(row) {
      headroom.used_by(row, @rounded.vectors[row], targets.vectors[row])
    } else {
      0.0
    }
  })

  largest = shares.max() else 0.0
  if largest == 0.0 { blame.is_stuck = true }
  for row, share in shares {
    if share > largest / 2.0 { blame.rows[row] = true }
  }
}

// Rounds a vector at the next finer level that moves it, or else at the finest.
fn Draft.refine(edit self, row: Size, target: [F64], base: Vector) {
  for level in reverse 0..@changes[row].level {
    (change, vector) = round_at(level, target, base) else {
      if level == 0 { panic("a target is no longer than 1") }
      continue
    }

    floats = as_floats(vector, target.size)
    has_moved = floats != @rounded.vectors[row]
    @changes[row] = change
    @rounded.vectors[row] = floats
    if has_moved { return }
  }
}

// Returns the vectors as the finest level stores them, so that `round` can reach them exactly.
pub fn at_finest(targets: Directions) -> Directions {
  Directions.of(targets.vectors.map(target => finest_vector(target)), targets.factors)
}

fn finest_vector(target: [F64]) -> Vector {
  (_, vector) = round_at(0, target, Vector.zero()) else panic("a target is no longer than 1")
  vector
}

// Rounding leaves a vector just short of length 1, and so gives its series a trace of variation of
// its own, which spoils a perfect hedge. This rounds vectors of length 1 finely, and fills what's
// missing with a few tiny extra factors. Equal or opposite vectors, such as those of two pegged
// currencies, get the same filling, so their correlation is exactly 1 or -1.
pub fn with_full_length(targets: Directions) -> Directions {
  vectors = targets.vectors.map(target => {
    vector = finest_vector(target)
    var loadings = copy vector.loadings, missing = unit_squared - vector.length_squared
    sign = loadings.first_where(loading => loading != 0)?.sign() else 1
    loadings.grow_to(targets.factors, 0)
    while missing > 0 {
      loading = missing.isqrt()
      loadings.push(i32(sign * loading))
      missing -= loading * loading
    }

    Vector.of(loadings) else panic("its length is exactly 1")
  })

  Directions.of(vectors, factor_count(vectors))
}

// Each part of a split factor is this much smaller than the one before.
const part_ratio = 16.0

// Returns vectors that the finest level stores exactly, and whose correlations are far closer to
// the targets' than one of its steps. Each factor is split into ever smaller parts, and each part
// makes up for the rounding of those before it. So every part adds about a digit, and more bytes.
pub fn split_finely(targets: Directions, parts: Size) -> Directions {
  sizes = List.filled_by(parts, part => part_ratio.powi(-part))
  length = math.dot(sizes, sizes).sqrt()
  weights = sizes.map(size => size / length)
  Directions.of(
    targets.vectors.map(target => split_vector(target, weights)),
    parts * targets.factors,
  )
}

fn split_vector(target: [F64], weights: [F64]) -> Vector {
  // If the vector comes out longer than 1, it's tried again from a little shorter.
  var shortening = 0.0
  loop {
    var codes = List<Code>()
    for loading in target {
      var owed = 0.0
      for weight in weights {
        steps = (1.0 - shortening) * loading * weight * F64(unit)
        code = (steps + owed / weight).round_half_even()
        owed += (steps - code) * weight
        codes.push(Code(code.to_int() else panic("a target is finite")))
      }
    }

    if Change { level: 0, codes }.applied_to(Vector.zero()) is some(vector) { return vector }
    shortening = 2.0 * shortening + F64.epsilon()
  }
}

// Rounding can make a vector longer than 1. Then each loading is first pulled toward 0 by one of
// these shares of a step. At the finest level, the last of them shortens every loading.
const pulls = [0.0, 0.03125, 0.125, 0.25, 0.5, 1.0]

// Returns none if no vector near the target fits, at this level.
fn round_at(level: Level, target: [F64], base: Vector) -> (Change, Vector)? {
  step = F64(1 << level)
  for pull in pulls {
    codes = List.filled_by(target.size, factor => {
      pulled = max(target[factor].abs() * F64(unit) - pull * step, 0.0).copysign(target[factor])
      steps = ((pulled - F64(base.at(factor))) / step).round_half_even()
      Code(steps.to_int() else panic("a target is finite"))
    })

    change = Change { level, codes }
    if change.applied_to(base) is some(vector) { return (change, vector) }
  }

  none
}
