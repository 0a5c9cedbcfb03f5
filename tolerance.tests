import ./names { Names }
import ./packed { Vector, unit }

// Its one correlation is 0.5.
fn restored() -> PackedTable {
  vectors = [Vector.of([unit]), Vector.of([unit / 2])].filter_map(vector => vector)
  PackedTable.of(Names.new(["a", "b"]), vectors)
}

fn original(correlation: F64) -> Table {
  Table.new(["a", "b"], [[1.0, correlation], [correlation, 1.0]])
}

// Its risk is 100 in the restored table.
fn hedge() -> List<Exposure> {
  [Exposure { name: "hedge", amounts: [("a", 100.0), ("b", -100.0)] }]
}

test "a risk may rise or fall by its share, and no more" {
  // These make the original risk 50 and 200.
  (correlation, share) = each((0.875, 1.0), (-1.0, 0.5))
  enough = Tolerance { risk: share, correlation: 2.0 }
  expect verify(restored(), original(correlation), hedge(), enough) succeeds
  too_little = Tolerance { ..enough, risk: share - 1e-9 }
  expect verify(restored(), original(correlation), hedge(), too_little) fails :risk_missed("hedge")
}

test "only the floor lets a risk of 0 move" {
  loose = Tolerance { risk: each(0.1, F64.infinity()), correlation: 2.0, risk_floor: 100.0 }
  expect verify(restored(), original(1.0), hedge(), loose) succeeds
  tight = Tolerance { ..loose, risk_floor: 99.9 }
  expect verify(restored(), original(1.0), hedge(), tight) fails :risk_missed("hedge")
}

// The original risk is 50, so it has to move by 50.
test "a risk may move by the larger of its share and the floor, and not by their sum" {
  by_floor = Tolerance { risk: 0.6, correlation: 2.0, risk_floor: 50.0 }
  expect verify(restored(), original(0.875), hedge(), by_floor) succeeds
  by_neither = Tolerance { ..by_floor, risk_floor: 49.9 }
  expect verify(restored(), original(0.875), hedge(), by_neither) fails :risk_missed("hedge")
}

test "a correlation may move by its tolerance, and no more" {
  source = original(each(0.25, 0.75))
  expect verify(restored(), source, [], Tolerance { risk: 0.0, correlation: 0.25 }) succeeds
  tight = Tolerance { risk: 0.0, correlation: 0.24 }
  expect verify(restored(), source, [], tight) fails :correlation_missed("a", "b")
}

test "the names have to match, and the tolerance has to make sense" {
  swapped = Table.new(["b", "a"], [[1.0, 0.5], [0.5, 1.0]])
  fair = Tolerance { risk: 0.1, correlation: 0.1 }
  expect verify(restored(), swapped, [], fair) fails :names_differ

  bad = each(-0.1, F64.nan())
  tolerance = each(
    Tolerance { ..fair, risk: bad },
    Tolerance { ..fair, correlation: bad },
    Tolerance { ..fair, risk_floor: bad },
  )
  expect verify(restored(), original(0.5), [], tolerance) fails :bad_tolerance
}
