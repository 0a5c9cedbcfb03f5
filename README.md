# corrpack
This package compresses daily correlation tables for an archive. Rounding a table's entries separately can make it impossible, so that it gives some combination of series a negative variance. A table that's restored by this package never does.

Each series is stored as a short direction vector plus its own independent variation. You supply sample exposures, such as your hedges, and a tolerance. The vectors are rounded only as finely as those need, and yesterday's are reused where they still serve.

## Archiving two days
In your own Stet project, run `stet add DIR finance/corrpack`, where DIR is this folder. Then put this in src/main.stet, and run `stet run`.

```stet
import finance/corrpack { Exposure, Table, Tolerance }

fn correlations(brent_with_bunker: F64) -> Table {
  Table.new(["brent", "bunker", "euro"], [
    [1.00, brent_with_bunker, 0.24],
    [brent_with_bunker, 1.00, 0.22],
    [0.24, 0.22, 1.00],
  ])
}

fn report(day: Str, bytes: [u8], before: F64, after: F64) {
  Console.print("{day}: {bytes.size} bytes, risk {before.to_fixed(0)}, now {after.to_fixed(0)}")
}

fn main() {
  // Each amount is the gain when its series rises by one standard deviation.
  hedge = Exposure { name: "fuel hedge", amounts: [("bunker", -400_000.0), ("brent", 380_000.0)] }

  // Keep the hedge's risk within 0.5%, and every correlation within 0.05.
  tolerance = Tolerance { risk: 0.005, correlation: 0.05 }

  // The first day stands alone, and the second builds on it. Their bytes are what you store.
  (monday, tuesday) = (correlations(0.94), correlations(0.93))
  first = corrpack.encode(monday, [hedge], tolerance)
  second = corrpack.encode(tuesday, [hedge], tolerance, first.restored)

  // Later, read the days back in order.
  restored_monday = corrpack.decode(first.bytes)
  restored_tuesday = corrpack.decode(second.bytes, restored_monday)
  report("Monday", first.bytes, monday.risk(hedge), restored_monday.risk(hedge))
  report("Tuesday", second.bytes, tuesday.risk(hedge), restored_tuesday.risk(hedge))
}
```

It prints each day's size, the hedge's original risk, and its risk in the restored table. A risk is the standard deviation of an exposure's gain.

```
Monday: 37 bytes, risk 136528, now 136585
Tuesday: 24 bytes, risk 147241, now 147715
```

If `encode` can't meet the tolerance, it fails and says what's in the way. A day that builds on another can't be read without it, so now and then leave yesterday out, to start a new chain.

**The tolerance on risk says nothing about exposures that you didn't supply.** To limit the risk of every possible exposure, add a [guarantee](#guaranteeing-every-exposure) to the tolerance. The restored table can then give a range in which any original risk lay. You can also write a restored table as [text for a spreadsheet](#text-for-a-spreadsheet), with a footnote that says how far its entries were rounded.

## What's proved, and what's only tested
**These are proved for every restored table:**
- It's exactly symmetric, has exactly 1 on its diagonal and has no entry past ±1, whether you read it by `entry`, `correlation` or `rows()`.
- Its entries give no exposure a negative variance, in exact arithmetic.
- Any risk that `risk` or `risk_by_row` returns is finite and at least 0. That it's the right number is only tested.
- No two rows have the same name, and `correlation(a, b)` is the entry in the row and column that have those names.
- It has just the guarantee that's in its own bytes, whatever yesterday's had.
- It gives a range just when it has a guarantee and `risk` accepts the exposure. The range's ends are only tested.

**These are proved for every input:**
- `Table.new` accepts exactly the square tables with distinct names whose entries are correlations, to within 1e-6. Each entry is the mean of the two that you gave for its pair of names.
- Each of an exposure's amounts is matched to the series that it names, and none is lost or counted twice. An unknown name is refused, and so is a series whose total isn't finite.
- No bytes can make `decode` panic, short of running out of memory.
- `to_csv` refuses just the counts of decimals outside 1 to 9.
- The numbers for the text are symmetric, with ones on the diagonal, and none is further from its restored correlation than the footnote says. Some entry is that far, but for the footnote's own rounding.
- Asking for more decimals never gives a larger footnote.
- The numbers are the nearest decimals, with ties away from zero, whenever those pass the check for negative variances. Otherwise no limit on the footnote is proved.

The proofs about entries and footnotes use whole numbers divided by 2^52, and take it as known that an F64 holds those exactly.

**Other rules are checked on every call,** with a proof that the check can't be skipped. These hold if `encode` succeeds:
- The bytes decode to `restored`, and its names are the original's in the same order.
- Each pair of names has a correlation within tolerance of the one that you gave for that day.
- Each sample's risk has moved by no more than its share or the floor, going by `risk` on the original and on the restored table.
- The table has exactly the guarantee that you asked for, or none, and has passed the check of it that `verify` makes.

If `to_csv` succeeds, the numbers for the text have passed a check that they give no exposure a negative variance.

**The last two checks are themselves only tested.** So it isn't proved that every exposure meets a guarantee, or that the text never gives a negative variance. Each check covers all exposures at once, and leaves four times the room that rounding in floats could need.
- For a guarantee, the algebra behind the check and the range is proved, but not the code that carries it out. Tests hunt for the worst exposure of tables that only just pass.
- For the text, tests compare the check with exact arithmetic. A table with a perfect hedge could fool it about once in 10^18 times, and then only by a variance that's too small for floats to tell from 0.

**These are only tested too:**
- `risk` gives the exposure's standard deviation, on both original and restored tables. Tests compare it with plain sums, and try both sides of the limit under which an original risk counts as 0.
- A range's ends follow their formulas, and `verify` refuses no sample or correlation that's within tolerance.
- The text spells its numbers correctly, and each name heads its own row and column. Tests read it back with another package's reader.
- `to_csv` ends and doesn't panic.
- Entries that have to be moved in the text stay within the limit that's given below. That's tested on drawn tables of up to 100 series with few factors, and tighter limits are tested on drawn curves and on markets of up to 600 series.
- Encoding succeeds when it should, with a guarantee or without. The [rule of 90%](#when-encoding-succeeds) is tested on generated tables of 3 to 10 series with up to 12 exposures, including close hedges, and on spoiled curves of up to 50 series with their spreads and butterflies in any order.
- Encoding ends, doesn't panic, makes small tables, reuses yesterday's vectors and names what's in the way.
- Old bytes can still be read. tests/version_1/ holds tables in version 1 of the format, which have to decode to the same names and entries, bit for bit. tests/version_2.tests does the same for a guarantee.
- Damaged bytes and the wrong yesterday are refused, including damage to the guarantee. That rests on a CRC-32 and a 64-bit fingerprint, which catch accidents and not forgery. Forged bytes can also make `decode` use about 15,000 times their size in memory.

## The calls
| Call | What it does |
|-|-|
| `Table.new(names, rows)` | It takes an original table, which may be an impossible one. |
| `encode(table, exposures, tolerance, yesterday)` | It returns `bytes` and the `restored` table, or fails with a `Problem`. `yesterday` is optional. |
| `decode(bytes, yesterday)` | It returns a `PackedTable`, or fails with a `DecodeError`. |
| `needs_yesterday(bytes)` | It says whether the bytes build on an earlier table. |
| `verify(restored, table, exposures, tolerance)` | It fails unless `restored` is within tolerance. Use it to try other exposures, or another guarantee. |
| `to_csv(restored, decimals)` | It returns comma-separated `text` and its `footnote`, or fails with `:bad_decimals`. |
| `restored.risk(exposure)`, `risk_by_row(amounts)` | They return a standard deviation, straight from the vectors. |
| `restored.guarantee()` | It returns the `Guarantee` that the table was encoded with, or none. |
| `restored.risk_range(exposure)`, `risk_range_by_row(amounts)` | They return the `low` and `high` between which the original risk lay, or fail with `:no_guarantee`. |
| `restored.correlation(a, b)`, `entry(row, column)`, `rows()` | They return one correlation by name or position, or all of them. |
| `restored.names()`, `row_of(name)`, `size()`, `factor_count()` | They describe the table. |

An original table may be off by 1e-6 on its diagonal, past ±1 or between its two halves. It's then held to the mean of the halves, and anything further off is refused. In an exposure, two amounts for one series are added, and a series that the table lacks is refused.

## Choosing a tolerance
- `risk` is how far each sample's risk may move, as a share of it. It says nothing about other exposures.
- `correlation` is how far any entry may move, which protects the others a little. With 2.0, only the samples count.
- `guarantee` protects every exposure, as a later section says. There's none unless you set it.
- `risk_floor` is an amount by which any risk may move, and is 0 unless you set it. A nearly perfect hedge needs it, because a restored correlation is only good to about 1e-7. A thousandth of the hedge's largest amount is usually enough.

A risk in the original table counts as 0 if it's at most 1e-7 of the sum of the exposure's amounts, ignoring their signs, after those for one series are added. That much is only noise, as when floats leave a peg at 0.9999999999999998. `risk` on the original returns 0 for it, and as a sample it's a perfect hedge, which with no floor has to come back as exactly 0. A guarantee and its ranges are about the risk before it's counted as 0.

## When encoding succeeds
An impossible original can't come back closer than the nearest valid table. **If some valid table is within 90% of each tolerance, expect `encode` to succeed,** in any order of the samples, unless a guarantee is in the way. This is the rule of 90%. Three series with every correlation -1 are 0.5 from a valid table, so they need a `correlation` of 0.56. With less room than that, encoding may fail though an answer exists.

It may also fail near the format's precision, which means a `correlation` under 1e-6, or a risk that may move by less than 1e-5 of its exposure's largest amount. A nearly perfect hedge, whose risk is under a hundredth of that amount, has to be free to move by a thousandth of it, and may need more if it holds hundreds of series.

When `encode` can't meet the tolerance, the `Problem` says what's in the way:
- `:correlation_missed` means that `correlation` couldn't be met even with no exposures. The pair is just one of those that missed.
- `:risk_missed` names an exposure that couldn't be kept along with the correlations and the exposures that are less closely hedged, going by risk as a share of the largest amount. Those could be kept without it. There may be more such exposures.
- `:guarantee_missed` means that the request succeeds without its guarantee.

## Guaranteeing every exposure
A spread that wasn't a sample can come back far off, or as 0, though each correlation is close. A guarantee rules that out, and is stored in the bytes. These lines can go at the end of the example's `main`.

```stet
guarantee = corrpack.Guarantee { share: 0.05, floor: 0.001 }
encoded = corrpack.encode(monday, [], Tolerance { risk: 0.01, correlation: 0.1, guarantee })

range = corrpack.decode(encoded.bytes).risk_range(hedge)
Console.print("The original risk was between {range.low.to_fixed(0)} and {range.high.to_fixed(0)}")
```

```
The original risk was between 132651 and 146615
```

An exposure's size is the square root of the sum of its squared amounts, after those for one series are added. **Every possible exposure's risk then moves by at most the larger of `share` times the original risk, and `floor` times the size.** A negative variance in the original counts as a risk of 0. `share` has to be above 0 and below 1, and `floor` finite and at least 0.

With restored risk r and size z, a range runs from the smaller of r / (1 + share) and r - floor × z, but not below 0, to the larger of r / (1 - share) and r + floor × z. Each end is widened by a billionth of z, for rounding.

- A valid table that encodes without a guarantee also encodes with one whose share and floor are at least 0.001, even with pegs or more series than days. The exception is a sample, other than a peg's hedge, whose risk may move by less than about 1e-12 of its size. That's only ever met by luck.
- A table that has a perfect hedge needs a floor above 0.
- An impossible table needs a floor above √v, where -v is the lowest variance that it gives an exposure of size 1, so allow 1.25 √v. For three series with every correlation -0.51, √v is about 0.142, and 0.145 is enough. But of three markets of 41 series with one wrong correlation, all were refused at 1.05 √v, one at 1.1 √v and none at 1.25 √v. Tight limits on samples or correlations raise the floor that's needed. The rule of 90% doesn't cover a guarantee.
- Each day has just the guarantee that you ask for that day, and can build on a day that had another, or none.
- `verify` checks the guarantee in the tolerance that you give it, and not the stored one. It's cautious, so it may refuse a table that meets it, above all near the limit or with a large share.
- Guaranteed bytes are in version 2 of the format, which earlier versions of this package refuse. Other bytes are still in version 1.

## Text for a spreadsheet
`to_csv` writes any restored table with 1 to 9 decimals. These lines can also go at the end of the example's `main`.

```stet
fine = corrpack.encode(monday, [], Tolerance { risk: 0.0, correlation: 1e-6 })
written = corrpack.to_csv(fine.restored, 2)
Console.print("{written.text}No entry is off by more than {written.footnote}")
```

```
series,brent,bunker,euro
brent,1.00,0.94,0.24
bunker,0.94,1.00,0.22
euro,0.24,0.22,1.00
No entry is off by more than 4.807995721556324e-7
```

- Every line ends with a line feed. A name that holds a comma, a double quote, a carriage return or a line feed is quoted, and its own quotes are doubled. Other names are written as they are, so a spreadsheet may run one that starts with `=` as a formula.
- Each entry is rounded to the nearest, with a tie going away from zero, and a zero has no sign.
- **The text never gives a negative variance.** Where the nearest entries would, some are moved until it doesn't. So 0.996, 0.9 and 0.86 are written as 0.99, 0.90 and 0.86. Nearly pegged series, such as the months of a forward curve, may be given one row between them, so that their spreads show no risk. A spreadsheet's own rounding can still put a perfect hedge's variance a hair below 0.
- `footnote` is the most by which an entry differs from its restored correlation. It's at most about half of the last decimal, unless entries had to be moved. **If it's too large, ask for more decimals,** which never makes it larger. Round it up if you shorten it.
- **With n series, a moved entry can still be off by up to about 1 + 0.75 √n in the last decimal.** With two decimals, that's 0.04 for 16 series, 0.085 for 100 and 0.25 for 1,000. Only tables with a few factors and no variation of their own come near that. Two forward curves of 60 months are within 0.011, and four smooth families of 100 series within 0.05. The search finds a close table, though not always the closest.
- The tolerance and any guarantee apply before this rounding, and not to the text. A close hedge's risk can move a lot with two decimals.

The more series and close hedges a table has, the more decimals it needs. These are the footnotes for the made-up market below, at a `risk` of 1% and a `correlation` of 0.1:

| Series | 1 decimal | 2 decimals | 4 decimals | With a guarantee: 2 decimals | 4 decimals |
|-:|-:|-:|-:|-:|-:|
| 60 | 0.13 | 0.005 | 0.00005 | 0.005 | 0.00005 |
| 200 | 0.43 | 0.005 | 0.00005 | 0.0061 | 0.00005 |
| 1,000 | 0.63 | 0.0054 | 0.00005 | 0.045 | 0.00023 |

## Size and speed
The two tables here are from bench/main.stet, on one core, for a made-up market with a 250-day window and 60 sample exposures. Real tables will differ.

| Series | Risk, correlation | Half the table, as F64s | First day | Later days | Factors | Encoding: first, later |
|-:|-|-:|-:|-:|-:|-:|
| 60 | 1%, 0.1 | 14 KB | 994 B | 51 B | 8 | 5 ms, 1 ms |
| 60 | 0.1%, 0.02 | 14 KB | 2.1 KB | 462 B | 23 | 11 ms, 3 ms |
| 200 | 1%, 0.1 | 159 KB | 3.1 KB | 76 B | 8 | 15 ms, 7 ms |
| 200 | 0.1%, 0.02 | 159 KB | 10 KB | 2.4 KB | 47 | 80 ms, 20 ms |
| 1,000 | 1%, 0.1 | 4 MB | 16 KB | 216 B | 8 | 0.3 s, 0.1 s |
| 1,000 | 0.1%, 0.02 | 4 MB | 92 KB | 26 KB | 117 | 1.2 s, 1.2 s |

For the last row, decoding takes 5 ms, and one risk over every series takes 20 µs. The format is described at the top of archive.stet.

These are for a guarantee of share 0.05 and floor 0.001, at 1% and 0.1:

| Series | First day | Later days | Mean of 11 days | Factors | Encoding: first, later |
|-:|-:|-:|-:|-:|-:|
| 60 | 2.4 KB | 467 B | 640 B | 60 | 9 ms, 7 ms |
| 200 | 25 KB | 12 KB | 13 KB | 200 | 75 ms, 110 ms |
| 1,000 | 461 KB | 359 KB | 368 KB | 251 | 3.5 s, 7.5 s |

A guarantee costs the cube of the number of series. The slowest valid table that was tried, with as many days as series, took 0.12 s with 200 and 33 s with 1,000.

An impossible table with a tight tolerance is slower and larger, as it may need a factor for most series. Encoding or refusing one took up to 8 s with 200 series, and up to 5 minutes with 1,000. A refusal takes several searches, to find what's in the way. Close hedges with almost no room can take ten times as long, since a search may then use all of its rounds. Forward curves with one stale correlation, whose spreads and butterflies are samples, took 0.15 s with 72 series and 3 minutes with 1,000.

A valid table can be slow to refuse too. With 1,001 series and a tolerance of 0, it took from half a minute to a minute and a half. With a sample, and both `risk` and `correlation` at 0, it has taken two minutes.

Writing 200 series as text takes about 5 ms, and 1,000 under half a second. If entries have to be moved, it takes about 0.25 s and 20 s. The slowest that were tried took about a minute, for 1,000 series with only three factors.

## What's in this folder
corrpack.stet has the public calls, and each other module at the top says in its heading what it does. A module's own tests are beside it, in a .tests file of the same name. NOTES.md lists the rules that must always hold, and a few finer ones.

- tests/ has the tests of the public calls, which `stet test` runs along with the modules' own. Its files that have no tests are helpers. Of those, plain.tests, exact.tests and worst.tests are slow models, which must stay apart from the code that they check.
- test/ has scripts that run large tables through the package. `stet test --scripts` runs them too.
- slow/ has scripts that take too long for that. Run one with `stet build slow/mended.stet -o tmp/slow && tmp/slow`.
- samples/ has the made-up markets and curves that the tests and scripts use, and a stand-in for a spreadsheet.
- demo/ archives three days of a small table, and bench/ measures the sizes and times above.
- proofs/ has what `stet prove` saved from its longer searches.

A change has to pass `stet prove --thorough`, and then `stet test --thorough --scripts`.
