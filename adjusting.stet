// Nudges direction vectors until every correlation and every sample risk is well within tolerance.
//
// Each one that's too far out is brought back by the shortest move that would do it, and this is
// repeated until none is (Kaczmarz's method). So vectors that are already good enough stay put.

import math
import ./directions { Directions }
import ./goal { Aim, Goal }
import ./matrix { Matrix, add_scaled }
import ./patience { Patience }
import ./promise { promised_share, share_before_splitting }
import ./rounding

// A miss may use a share of its allowance, and the rest is left for rounding. The share grows with
// each pass, since finer rounding costs less than another factor does.
const first_share = 0.7
const share_per_pass = 0.02
const last_share = 0.92

// A correction goes this much further than it has to, so that the next one doesn't undo it at once.
const overshoot = 0.25

// The search gives up when this many passes haven't halved the squared misses.
const adjusting_wait = 6

// One correction moves an exposure's vectors no further than this, since its slope only holds
// nearby.
const longest_move = 0.25

// Past this, a vector counts as being of length 1, since rounding leaves such a one just short.
const full_length_squared = 1.0 - 1e-6

// Returns false if it stalls, which usually means that there are too few factors.
pub fn adjust(edit directions: Directions, goal: Goal) -> Bool {
  var patience = Patience.new(adjusting_wait), share = first_share, last_squares = F64.infinity()
  while not patience.has_run_out() {
    misses = correct_all(edit directions, goal, Misses { share, overshoot })
    if misses.count == 0 { return true }

    // With more misses than there are loadings to move, slow progress will never get there.
    is_outnumbered = misses.count > directions.factors * directions.vectors.size
    if is_outnumbered and misses.squares > 0.8 * last_squares { return false }
    last_squares = misses.squares

    share = min(share + share_per_pass, last_share)
    patience.record(misses.squares)
  }

  false
}

// How settled vectors will be stored: rounded at the finest level, or by `rounding.split_finely`.
pub type Storage = rounded | split

// Adjusts vectors that have no room to spare for rounding. It rounds them before each pass, or else
// leaves the little room that splitting needs, so if it returns true, they're within tolerance as
// they'll be stored. It gives up when `max_wait` passes haven't halved the squared misses.
pub fn settle(edit directions: Directions, goal: Goal, max_wait: Int, storage: Storage) -> Bool {
  share = if storage == :split { share_before_splitting } else { 1.0 }
  allowed = Misses { share, overshoot: share - promised_share }
  var patience = Patience.new(max_wait)
  while not patience.has_run_out() {
    if storage == :rounded { directions = rounding.at_finest(directions) }
    misses = correct_all(edit directions, goal, allowed)
    if misses.count == 0 { return true }
    patience.record(misses.squares)
  }

  false
}

// What one pass had to correct, in allowances.
type Misses { share: F64, overshoot: F64, count: Int = 0, squares: F64 = 0.0 }

// Returns how much of a miss should be taken back, or none if it's acceptable.
inline fn Misses.excess(edit self, miss: F64, allowance: F64) -> F64? {
  if miss.abs() <= @share * allowance { return none }

  excess = miss - ((@share - @overshoot) * allowance).copysign(miss)
  @count += 1
  @squares += (excess / allowance) * (excess / allowance)
  excess
}

fn correct_all(edit directions: Directions, goal: Goal, take misses: Misses) -> Misses {
  correct_entries(edit directions.vectors, goal, edit misses)
  for aim in goal.aims { correct_risk(edit directions, aim, edit misses) }
  misses
}

simd fn correct_entries(edit vectors: Matrix, goal: Goal, edit misses: Misses) {
  for i in 0..vectors.size {
    entries = goal.original.row(i)
    for j in 0..i {
      miss = math.dot(vectors[i], vectors[j]) - entries[j]
      excess = misses.excess(miss, goal.entry_allowance) else continue
      vectors.edit_two(i, j, (a, b) => move_pair(edit a, edit b, excess))
    }
  }
}

// Lowers the dot product of two vectors by about `excess`.
inline fn move_pair(edit a: [F64], edit b: [F64], excess: F64) {
  require a.size == b.size

  // The second term keeps two very short vectors from leaping.
  scale = excess / (math.dot(a, a) + math.dot(b, b) + excess.abs())
  for at in 0..a.size {
    (a[at], b[at]) = (a[at] - scale * b[at], b[at] - scale * a[at])
  }

  shorten(edit a)
  shorten(edit b)
}

simd fn correct_risk(edit directions: Directions, aim: Aim, edit misses: Misses) {
  reading = directions.measure(aim.terms)
  excess = misses.excess(reading.risk - aim.risk, aim.allowance) else return
  wanted = reading.risk - excess
  change = wanted * wanted - reading.risk * reading.risk

  // The variance's slope along a vector is 2 * weight * (totals - weight * vector). For each term,
  // this finds the multiple of the vector in those parentheses.
  totals_squared = math.dot(reading.totals, reading.totals)
  var multiples = List<F64>(), slope_squared = 0.0
  for term in aim.terms {
    vector = directions.vectors[term.row]
    length_squared = math.dot(vector, vector)
    along = math.dot(vector, reading.totals)

    // A vector that's already as long as it may be can only turn.
    would_grow = change * term.weight * (along - term.weight * length_squared) > 0.0
    multiple = if would_grow and length_squared > full_length_squared { along } else { term.weight }
    multiples.push(multiple)
    part = totals_squared - 2.0 * multiple * along + multiple * multiple * length_squared
    slope_squared += 4.0 * term.weight * term.weight * part
  }

  if slope_squared <= 0.0 { return }
  slope = slope_squared.sqrt()
  scale = (change / slope).clamp(-longest_move, longest_move) / slope
  for at, term in aim.terms {
    edit vector = directions.vectors[term.row]
    rate = 2.0 * term.weight * scale
    multiply(edit vector, 1.0 - rate * multiples[at])
    add_scaled(edit vector, reading.totals, rate)
    shorten(edit vector)
  }
}

// Brings a vector that's longer than 1 back to that length.
inline fn shorten(edit vector: [F64]) {
  length_squared = math.dot(vector, vector)
  if length_squared > 1.0 { multiply(edit vector, 1.0 / length_squared.sqrt()) }
}

inline fn multiply(edit vector: [F64], by: F64) {
  for edit loading in vector { loading *= by }
}
