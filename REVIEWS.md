# Reviews

All three bugs below have since been fixed, and their inputs are in the tests. So has the peg that was refused for being a hair under 1.

## 2027-01-09, second review, at 67d1a4b
Two bugs were found. The first review's bug, further down, is still open.

### Bug 1: the rule of 90% fails for forward curves with one stale correlation
**Input.** Six curves of 12 months each. Series i, from 0 to 71, is month `i % 12` of curve `i / 12`. Two series that are k months apart have a correlation of `0.9998^k` within a curve, and `0.8 * 0.9998^k` between curves. Then change the correlation of series 0 and 12 from 0.8 to 0.5, which makes the table impossible.

There are 126 samples, each within one curve, in this order:
- the 66 spreads, with 1e6 of series i and -1e6 of series i + 1, in order of i;
- the 60 butterflies, with 5e5, -1e6 and 5e5 of series i, i + 1 and i + 2, in order of i.

Encode it with `Tolerance { risk: 0.01, correlation: 0.5 }`, and no yesterday.

**The right answer** is success. NOTES.md says "Encoding has to succeed whenever some valid table is within 90% of the limits". The table before the change is valid, is only 0.3 away, and gives every sample exactly the same risk. `verify` accepts a packing of it, even at 0.1% and 0.301. None of README.md's exceptions applies: the smallest risk is 14,143, which is over a hundredth of 1e6, and it may move by 141, which is over 1e-5 of 1e6.

**What the program did.** It failed with `:risk_missed`, naming the first butterfly, after about 3 s. It does the same with a `correlation` of 0.34 or 2.0. Given that packing as yesterday, the same request succeeds in 23 bytes.

It isn't just that table. These have the same shape and samples, and a `risk` of 1%, and were all refused:

| Curves × months | In place of 0.9998 | The changed entry | `correlation` | Also | Refused after |
|-|-:|-:|-:|-|-:|
| 2 × 6 | 0.9999 | -0.2 | 2.0 | It succeeds with the samples in reverse order. | 0.7 s |
| 6 × 12 | 0.999 | -0.8 | 2.0 | So does this one. | 11 s |
| 6 × 12 | 0.9998 | 0 | 1.0 | `risk_floor` is 1,000. | 6 s |
| 10 × 20 | 0.9998 | 0.5 | 0.5 | | 63 s |
| 25 × 12 | 0.9998 | 0 | 2.0 | | 123 s |

It's rarer in tables that were estimated from random moves and then spoiled: 2 of about 1,000, with 59 and 74 series. Both had butterflies among their samples.

### Bug 2, minor: which exposure a refusal blames depends on the units of the amounts
**Input.** Series a, b and c, where a has 0.99 with b and 0.8 with c, and b has 0.98 with c. The sample `ab` has 1e6 of a and -1e6 of b, and `bc` has 1.1e6 of b and -1.1e6 of c. Encode with `Tolerance { risk: 0.01, correlation: 0.06 }`. Either sample can be kept alone, but the two together are refused.

**The right answer** is `:risk_missed("ab")`. README.md says that the one named "couldn't be kept along with the correlations and the exposures that are less closely hedged". `ab` is the closer hedge, as its risk is 14% of its amounts, and that of `bc` is 20%.

**What the program did.** It named `bc`, though no sample is less closely hedged, and `bc` encodes alone. With the same amounts in millions, 1 and 1.1, it names `ab`.

### For the owner to decide
README.md names both gaps, so they aren't counted as bugs. Each is wider than the first review found.
- **A peg's hedge with no `risk_floor` is refused on about a third of days,** when the table is estimated in floats and the peg can come out a hair under 1. That was 336 of 1,000 days, for valid tables of 20 series at 1% and 0.1. With a floor of a thousandth of the amount, none of 250 days was refused.
- **"A little more than √v" can be over 1.1 √v,** as the floor for an impossible table's guarantee. I saw that with one badly wrong correlation, and with a new series whose unknown correlations were filled in as 0. A floor of 1.25 √v was always enough.

### What was tried, and held
All of it went through a separate program that added the package. I looked at whether and how fast encoding succeeds, and left the text and damaged bytes to the first review.
- About 14,000 requests on valid tables of 4 to 250 series, with spreads, butterflies, books and principal components as samples, and with and without a guarantee. None was refused, or took over 8 s.
- Impossible tables of 4 to 90 series, spoiled by short histories, a wrong entry, rounding, zeros for small or unknown entries, or a stress of 5%. Each was asked for just over what a known valid table needs, and then for more. Only the two in bug 1 broke the rule of 90%. Other refusals, near the limit, took up to 40 s.
- 42 runs of two or three days with 300 or 1,000 series, with up to 20,000 samples, curves, pegs, rounded entries and a `correlation` down to 1e-6. The slowest day took 37 s, and the largest was under a third of the size of the floats. The same table twice took at most 41 bytes on the second day.

## 2027-01-09, at 3c29b79
One bug was found.

### Bug: the text of forward curves is up to ten times further off than it has to be
**Input.** Two curves of 60 months each, whose months are nearly pegged. Series i, from 0 to 119, has the angle `0.0002 * (i % 60)`, plus 1 if i is 60 or more. Each correlation is the cosine of the difference between two angles. So it's above 0.9999 within a curve, and from 0.5303 to 0.5502 between them. Encode that with no samples and `Tolerance { risk: 0.0, correlation: 1e-6 }`, decode it, and call `to_csv(restored, 2)`.

**The right answer** has a footnote of at most about 0.0102. Writing 1.00 within each curve and 0.54 between them gives that, and is a valid table in exact arithmetic. The ticket says "Keep the entries as close to the restored correlations as you can". README.md allows a table that isn't the closest, but promises a close one.

**What the program did.** The footnote is 0.1100. Series 0 and 1 have a restored correlation of 0.9999995, which is written as 0.89. Series 0 and 60 have 0.5403, which is written as 0.48. A spread of a million between series 0 and 1 has a restored risk of 977, and a risk of 469,042 in the text. Asking for just one decimal does better, with a footnote of 0.0502. The text is valid and its footnote is true.

It's the same at 1% and 0.1 with a guarantee of 0.05 and 0.001. Smaller and noisier tables show it too:
- With two curves of 24 months and 0.0005 in place of 0.0002, the footnote is 0.0400, where 0.0100 would do.
- I estimated 200 tables from 250 days of random moves, with 2 to 5 curves of 6 to 24 nearly pegged months, and encoded them with that guarantee. Each has a valid text within 0.012, in which a curve's months share one row. The footnote was over twice that text's in 29 of them, over four times in 13, and larger than with one decimal in 9.

### For the owner to decide
These aren't counted as bugs. README.md or NOTES.md names the first four, and I saw each one.
- **The text can show a real hedge as having no risk.** 0.996 is written as 1.00 with two decimals, even under a guarantee. The footnote is 0.004, but a spread of a million goes from a risk of about 89,000 to 0.
- **A series named `=1+1` is written as it is,** so a spreadsheet may run it. I had no spreadsheet to open it in.
- **Bytes can be forged.** I changed a stored share from 0.05 to 0.000001 and worked out the CRC again, and `decode` accepted it.
- **A perfect hedge with no `risk_floor` is sometimes refused** in a valid table that also has other close hedges. That was 4 of about 30,000 days.
- **A tolerance of 0 is slow to refuse.** A valid table of 1,000 series with 60 samples took 96 s with `correlation: 0.0`, and 82 s with `risk: 0.0`. It encodes in 0.3 s at 1% and 0.1. README.md only warns of such times for impossible tables.
- **Does a table whose diagonal is a little off 1 count as valid?** Some that were off by up to 8e-7 encoded without a guarantee, and were refused with one of at least 0.001. Each had a `risk` of 1e-9 or less. README.md's exception for valid tables only starts at about 1e-12.

### What was tried, and held
All of it went through a separate program that added the package. Risks and texts were checked in exact arithmetic.
- About 30,000 days of valid tables with 2 to 30 series, in chains, with pegs, baskets and curves, and with series added, dropped and reordered. Sample risks, ranges, the text's validity and its footnote were right, and the nearest decimals were used whenever they were valid.
- The rule of 90%, on about 68,000 tables of 3 to 30 series and 1,100 of 50 to 120, each built from a known valid one. None was refused.
- About 16,000 impossible tables with a guarantee. A floor of 1.1 √v was always enough.
- About 270,000 requests with extreme tolerances and rounded or single-precision entries. None panicked or took over 3 s.
- Every cut and every flipped bit of two guaranteed days, doubled bytes and the wrong yesterday. All were refused.
- 3,000 sets of odd names read back from the text, a chain of 750 days with renamed series, amounts from 5e-324 to 1e308, README.md's examples, and 14 requests with 1,000 series.
