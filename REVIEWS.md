# Reviews

## 2027-01-09, at 3c29b79
One bug was found.

### Bug: the text of forward curves is up to ten times further off than it has to be
**Input.** Two curves of 60 months each, whose months are nearly pegged. Series i, from 0 to 119, has the angle `0.0002 * (i % 60)`, plus 1 if i is 60 or more. Each correlation is the cosine of the difference between two angles. So it's above 0.9999 within a curve, and from 0.5303 to 0.5502 between them. Encode that with no samples and `Tolerance { risk: 0.0, correlation: 1e-6 }`, decode it, and call `to_csv(restored, 2)`.

**The right answer** has a footnote of at most about 0.0102. Writing 1.00 within each curve and 0.54 between them gives that, and is a valid table in exact arithmetic. The ticket says "Keep the entries as close to the restored correlations as you can". README.md allows a table that isn't the closest, but promises a close one.

**What the program did.** The footnote is 0.1100. Series 0 and 1 have a restored correlation of 0.9999995, which is written as 0.89. Series 0 and 60 have 0.5403, which is written as 0.48. A spread of a million between series 0 and 1 has a restored risk of 977, and a risk of 469,042 in the text. Asking for just one decimal does better, with a footnote of 0.0502. The text is valid and its footnote is true.

It's the same at 1% and 0.1 with a guarantee of 0.05 and 0.001. Smaller and noisier tables show it too:
- With two curves of 24 months and 0.0005 in place of 0.0002, the footnote is 0.0400, where 0.0100 would do.
- I estimated 200 tables from 250 days of random moves, with 2 to 5 curves of 6 to 24 nearly pegged months, and encoded them with that guarantee. Each has a valid text within 0.012, in which a curve's months share one row. The footnote was over twice that text's in 29 of them, over four times in 13, and larger than with one decimal in 9.

### For the owner to decide
These aren't counted as bugs. README.md or NOTES.md names the first four, and I saw each one.
- **The text can show a real hedge as having no risk.** 0.996 is written as 1.00 with two decimals, even under a guarantee. The footnote is 0.004, but a spread of a million goes from a risk of about 89,000 to 0.
- **A series named `=1+1` is written as it is,** so a spreadsheet may run it. I had no spreadsheet to open it in.
- **Bytes can be forged.** I changed a stored share from 0.05 to 0.000001 and worked out the CRC again, and `decode` accepted it.
- **A perfect hedge with no `risk_floor` is sometimes refused** in a valid table that also has other close hedges. That was 4 of about 30,000 days.
- **A tolerance of 0 is slow to refuse.** A valid table of 1,000 series with 60 samples took 96 s with `correlation: 0.0`, and 82 s with `risk: 0.0`. It encodes in 0.3 s at 1% and 0.1. README.md only warns of such times for impossible tables.
- **Does a table whose diagonal is a little off 1 count as valid?** Some that were off by up to 8e-7 encoded without a guarantee, and were refused with one of at least 0.001. Each had a `risk` of 1e-9 or less. README.md's exception for valid tables only starts at about 1e-12.

### What was tried, and held
All of it went through a separate program that added the package. Risks and texts were checked in exact arithmetic.
- About 30,000 days of valid tables with 2 to 30 series, in chains, with pegs, baskets and curves, and with series added, dropped and reordered. Sample risks, ranges, the text's validity and its footnote were right, and the nearest decimals were used whenever they were valid.
- The rule of 90%, on about 68,000 tables of 3 to 30 series and 1,100 of 50 to 120, each built from a known valid one. None was refused.
- About 16,000 impossible tables with a guarantee. A floor of 1.1 √v was always enough.
- About 270,000 requests with extreme tolerances and rounded or single-precision entries. None panicked or took over 3 s.
- Every cut and every flipped bit of two guaranteed days, doubled bytes and the wrong yesterday. All were refused.
- 3,000 sets of odd names read back from the text, a chain of 750 days with renamed series, amounts from 5e-324 to 1e308, README.md's examples, and 14 requests with 1,000 series.
