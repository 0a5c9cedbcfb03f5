import ./names { Names }
import ./packed { Loading, Vector, unit }

// The correlation is a * b / unit_squared.
fn pair(a: Loading, b: Loading) -> PackedTable {
  vectors = [a, b].map(loading => Vector.of([loading]) else panic("it's no longer than 1"))
  PackedTable.of(Names.new(["a", "b"]), vectors)
}

test "a tie goes away from zero, and a hair less doesn't" {
  sign = each(1, -1)
  (places, loading, away) = each((1, unit / 4, 3), (2, unit / 8, 13), (9, unit / 1024, 976_563))
  tie = pair(Loading(sign * unit), Loading(loading))
  expect DecimalTable.nearest(tie, Places(places)).entry(0, 1) == sign * away

  // This is 2^-52 short of 0.25.
  short = pair(Loading(sign * (unit / 2 + 1)), unit / 2 - 1)
  expect DecimalTable.nearest(short, 1).entry(0, 1) == sign * 2
}

test "an entry is rounded as a float's text is" (a: Loading, b: Loading, places: Places) {
  restored = pair(a, b)
  expected = restored.entry(0, 1).to_fixed(places).replace(".", "").to_int()
  rounded = DecimalTable.nearest(restored, places)
  expect rounded.entry(0, 1) == expected and rounded.entry(1, 0) == expected
}

test "the distance is never too small in floats, and barely too large" (
  a: Loading,
  b: Loading,
  places: Places,
) {
  restored = pair(a, b)
  rounded = DecimalTable.nearest(restored, places)
  apart = (F64(rounded.entry(0, 1)) / F64(rounded.one()) - restored.entry(0, 1)).abs()
  expect apart <= rounded.distance_from(restored) <= apart + 3e-16
}

test "the distance is 0 when nothing is rounded" {
  restored = pair(unit, -unit / 4)
  expect DecimalTable.nearest(restored, 2).distance_from(restored) == 0.0
}
