// A restored table as comma-separated text, read back as a spreadsheet would.

import corrpack { PackedTable, Problem, Table, Tolerance, decode, encode, to_csv }
import random
import ./reader
import ./requests { guaranteed }
import ./tables { names_for, restore, table_of, with_hedges }
import ../samples/market { Market }

fn first_day() -> PackedTable {
  restore(
    ["brent", "bunker", "euro"],
    [[1.0, 0.8412, 0.2371], [0.8412, 1.0, -0.0032], [0.2371, -0.0032, 1.0]],
  )
}

fn unrelated(names: [Text]) -> PackedTable { restore(names, table_of(names.size, (_, _) => 0.0)) }

test "four decimals" {
  written = to_csv(first_day(), 4)
  expect written.footnote <= 1e-6
  expect written.text == """
    series,brent,bunker,euro
    brent,1.0000,0.8412,0.2371
    bunker,0.8412,1.0000,-0.0032
    euro,0.2371,-0.0032,1.0000

    """
}

test "a reordered day has its own order, and a zero has no sign" {
  today = Table.new(
    ["euro", "brent", "bunker"],
    [[1.0, 0.2371, -0.0032], [0.2371, 1.0, 0.8412], [-0.0032, 0.8412, 1.0]],
  )
  bytes = encode(today, [], Tolerance { risk: 0.0, correlation: 1e-6 }, first_day()).bytes
  written = to_csv(decode(bytes, first_day()), 2)
  expect (written.footnote - 0.0032).abs() <= 1e-6
  expect written.text == """
    series,euro,brent,bunker
    euro,1.00,0.24,0.00
    brent,0.24,1.00,0.84
    bunker,0.00,0.84,1.00

    """
}

test "a tie is rounded away from zero" {
  written = to_csv(restore(["a", "b"], table_of(2, (_, _) => -0.25), 0.0), 1)
  expect written.text == "series,a,b\na,1.0,-0.3\nb,-0.3,1.0\n"
  expect written.footnote.to_fixed(9) == "0.050000000"
}

test "a name with a comma or a quote is quoted" {
  expect to_csv(unrelated(["fuel, 0.5%", "40\" box", "Ø €"]), 1).text == """
    series,"fuel, 0.5%","40"" box",Ø €
    "fuel, 0.5%",1.0,0.0,0.0
    "40"" box",0.0,1.0,0.0
    Ø €,0.0,0.0,1.0

    """
}

test "so is one with a line break, and no other" {
  (name, is_quoted) = each(
    ("a\rb", true),
    ("a\nb", true),
    ("", false),
    (" a\t", false),
    ("=1+1", false),
    ("\u{feff}a", false),
  )
  field: Text = if is_quoted { "\"{name}\"" } else { name }
  expect to_csv(unrelated([name]), 1).text == "series,{field}\n{field},1.0\n"
}

test "no series, or one" {
  none_at_all = to_csv(unrelated([]), 9)
  expect none_at_all.text == "series\n" and none_at_all.footnote == 0.0
  one = to_csv(unrelated(["a"]), 9)
  expect one.text == "series,a\na,1.000000000\n" and one.footnote == 0.0
}

test "too few or too many decimals are refused" {
  expect to_csv(first_day(), each(0, 10, -1, Int.max_value())) fails :bad_decimals
  expect "{Problem.bad_decimals}" == "the number of decimals has to be from 1 to 9"
}

test "a peg is written as one" {
  rows: List<List<F64>> = [[1.0, -1.0, 0.333], [-1.0, 1.0, -0.333], [0.333, -0.333, 1.0]]
  expect to_csv(restore(["a", "b", "c"], rows), 2).text
    == "series,a,b,c\na,1.00,-1.00,0.33\nb,-1.00,1.00,-0.33\nc,0.33,-0.33,1.00\n"
}

// With 1.00 for the first two, holding 1, -1 and -0.04 would have a variance of -0.0016.
test "rounding doesn't give a hedge a negative variance" {
  rows: List<List<F64>> = [[1.0, 0.996, 0.9], [0.996, 1.0, 0.86], [0.9, 0.86, 1.0]]
  written = to_csv(restore(["a", "b", "c"], rows), 2)
  expect written.text == "series,a,b,c\na,1.00,0.99,0.90\nb,0.99,1.00,0.86\nc,0.90,0.86,1.00\n"
  expect (written.footnote - 0.006).abs() <= 1e-6
}

type Series = Int where 0 <= it <= 10
type Decimals = Int where 1 <= it <= 9
type Piece = Int where 0 <= it <= 6

const pieces: List<Text> = [",", "\"", "\r", "\n", " ", "é", "series"]

test "any names head their own rows and columns" (odd: [List<Piece>; 4], other: Text, seed: u8) {
  var rng = random.new(seed)
  names = Set.of(odd.map(name => name.map(at => pieces[at]).join("")) + [other]).keys()
  reader.expect_promises(restore(names, with_hedges(names.size, 8, 1.0, edit rng).rows()), 3)
}

test "the text of a table with close hedges keeps every promise" (
  size: Series,
  decimals: Decimals,
  seed: u16,
) {
  var rng = random.new(seed)
  reader.expect_promises(with_hedges(size, 3, each(1.0, 0.01), edit rng), decimals)
}

test "so does that of a guaranteed market with more series than days" {
  restored = encode(Market.new(30, 15).correlations(), [], guaranteed).restored
  reader.expect_promises(restored, each(1..=9))
}
