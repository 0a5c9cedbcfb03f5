// A table whose entries have a fixed number of decimals. Each is a whole number of steps, where a
// step is 1 in the last decimal.

import ./packed { PackedTable, unit_squared }

pub type Places = Int where 1 <= it <= 9
pub type Steps = Int where -1_000_000_000 <= it <= 1_000_000_000

// The number of steps in a correlation of 1.
pub table steps_in_one(places: Places) -> Steps {
  1 => 10
  2 => 100
  3 => 1_000
  4 => 10_000
  5 => 100_000
  6 => 1_000_000
  7 => 10_000_000
  8 => 100_000_000
  9 => 1_000_000_000
}

// Only the entries below the diagonal are kept, so it's symmetric and has ones on its diagonal.
pub type DecimalTable { pub readonly places: Places, pub readonly below: List<List<Steps>> }
  claim every row, entries in @below { entries.size == row }

// `entry` gives the entries below the diagonal.
pub fn DecimalTable.new(
  size: Size,
  places: Places,
  entry: fn(Size, Size) -> Steps,
) -> DecimalTable {
  below = List.filled_by(size, row => List.filled_by(row, column => entry(row, column)))
  DecimalTable { places, below }
}

// `steps` gives the entries below the diagonal, before they're rounded.
pub fn DecimalTable.round_each(
  size: Size,
  places: Places,
  steps: fn(Size, Size) -> F64,
) -> DecimalTable {
  DecimalTable.new(size, places, (i, j) => steps(i, j).round().to_int() else panic("it's finite"))
}

// Rounds each entry separately, with ties going away from 0. The result may be an impossible table.
pub fn DecimalTable.nearest(restored: PackedTable, places: Places) -> DecimalTable {
  claim result.size() == restored.size() and result.places == places
  claim every row in 0..restored.size() {
    every column in 0..row {
      is_nearest(result.entry(row, column), result.one(), restored.whole_entry(row, column))
    }
  }

  DecimalTable.new(restored.size(), places, (row, column) => {
    nearest_steps(restored.scaled_entry(row, column), steps_in_one(places))
  })
}

// How far steps / one is above scaled / unit_squared, times both denominators.
pub spec fn excess(steps: Int, one: Int, scaled: Int) -> Int { steps * unit_squared - scaled * one }

// It's under half a step away, or just half a step further from 0.
pub spec fn is_nearest(steps: Int, one: Int, scaled: Int) -> Bool {
  twice = 2 * excess(steps, one, scaled)
  -unit_squared < twice < unit_squared
    or twice == if scaled < 0 { -unit_squared } else { unit_squared }
}

fn nearest_steps(scaled: Int, one: Steps) -> Steps {
  require one > 0

  claim is_nearest(result, one, scaled)

  steps = (i128(scaled.abs()) * one + unit_squared / 2) / unit_squared
  Steps(if scaled < 0 { -steps } else { steps })
}

pub fn DecimalTable.size(self) -> Size { @below.size }

pub fn DecimalTable.one(self) -> Steps { steps_in_one(@places) }

pub fn DecimalTable.entry(self, row: Size, column: Size) -> Steps {
  require row < @size(), column < @size()

  if row == column { @one() } else { @below[max(row, column)][min(row, column)] }
}

pub proof fn is_symmetric_with_ones(rounded: DecimalTable, row: Size, column: Size) {
  require row < rounded.size(), column < rounded.size()

  claim rounded.entry(row, column) == rounded.entry(column, row)
  claim rounded.entry(row, row) == rounded.one()
}

pub fn DecimalTable.set(edit self, row: Size, column: Size, steps: Steps) {
  require column < row < @size()

  @below[row][column] = steps
}

// Returns the most by which an entry differs from its restored correlation. It's rounded up to a
// whole number of 1 / unit_squared, so it also holds for a reader who works in floats.
pub fn DecimalTable.distance_from(self, restored: PackedTable) -> F64 {
  require restored.size() == @size()

  // Neither step rounds, since the number is at most 2^53 and the divisor is a power of two.
  F64(@scaled_distance_from(restored)) / F64(unit_squared)
}

// Whether an entry is within distance / unit_squared of its restored correlation.
pub spec fn DecimalTable.is_within(
  self,
  restored: PackedTable,
  row: Int,
  column: Int,
  distance: Int,
) -> Bool {
  require restored.size() == @size(), 0 <= row < @size(), 0 <= column < @size()

  apart = excess(@entry(row, column), @one(), restored.whole_entry(row, column))
  -distance * @one() <= apart <= distance * @one()
}

// Whether some entry is as far as distance / unit_squared from its restored correlation, once
// that's rounded up.
pub spec fn DecimalTable.reaches(self, restored: PackedTable, distance: Int) -> Bool {
  require restored.size() == @size()

  distance == 0 or any row in 0..@size() {
    any column in 0..@size() { not @is_within(restored, row, column, distance - 1) }
  }
}

pub fn DecimalTable.scaled_distance_from(self, restored: PackedTable) -> Int {
  require restored.size() == @size()

  claim result >= 0
  claim every row in 0..@size() {
    every column in 0..@size() { @is_within(restored, row, column, result) }
  }

  // No smaller distance would do.
  claim @reaches(restored, result)

  var most = 0
  for row in 0..@size() {
    for column in 0..@size() {
      invariant @reaches(restored, most)
      invariant every j in 0..column { @is_within(restored, row, j, most) }

      most = max(most, gap(@entry(row, column), @one(), restored.scaled_entry(row, column)))
    }
  }

  most
}

// How far an entry is from a scaled one, in units of 1 / unit_squared, and rounded up.
fn gap(steps: Steps, one: Steps, scaled: Int) -> Int {
  require one > 0

  claim -result * one <= excess(steps, one, scaled) <= result * one
  claim excess(steps, one, scaled).abs() > (result - 1) * one

  apart = (i128(steps) * unit_squared - i128(scaled) * one).abs()
  Int((apart + one - 1) / one)
}

// No table with as many places, or fewer, is closer than the nearest decimals.
pub proof fn nearest_is_closest(restored: PackedTable, places: Places, other: DecimalTable) {
  require other.size() == restored.size(), other.places <= places

  claim DecimalTable.nearest(restored, places).scaled_distance_from(restored)
    <= other.scaled_distance_from(restored)

  nearest = DecimalTable.nearest(restored, places)
  distance = other.scaled_distance_from(restored)
  prove every row in 0..restored.size() {
    every column in 0..restored.size() { nearest.is_within(restored, row, column, distance) }
  } by {
    packed.is_symmetric_with_ones(restored, row, column)
    nearest_entry_is_closest(
      nearest.entry(row, column),
      places,
      other.entry(row, column),
      other.places,
      restored.whole_entry(row, column),
      distance,
    )
  }
}

proof fn nearest_entry_is_closest(
  steps: Int,
  places: Places,
  other: Int,
  fewer: Places,
  scaled: Int,
  distance: Int,
) {
  require fewer <= places, is_nearest(steps, steps_in_one(places), scaled)
  require excess(other, steps_in_one(fewer), scaled).abs() <= distance * steps_in_one(fewer)

  claim excess(steps, steps_in_one(places), scaled).abs() <= distance * steps_in_one(places)

  // The other entry is a whole number of the finer steps too.
  (one, coarse) = (steps_in_one(places), steps_in_one(fewer))
  ratio = one / coarse
  prove ratio >= 1 and one == ratio * coarse
  prove excess(steps, one, scaled).abs() <= excess(other * ratio, one, scaled).abs()
}
