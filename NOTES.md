# Notes

## Open questions
- **Must a guarantee be given beside a sample whose risk may not move at all?** With `risk` at 0, or under about 1e-12, a sample only encodes when rounding happens to hit it exactly, as it can a correlation of 0.5. A guarantee needs finer vectors, which may not have the same luck, so about 1 in 100 such requests fails with `:guarantee_missed`. That falls short of "a valid table that would encode without a guarantee has to encode with one". It's taken to be acceptable, since floats can't promise an exact risk. A peg's hedge isn't affected.
- **What if the high end of a range is too large for a float, though the risk isn't?** It's taken to be infinity, which is still true, so that a range is refused just when a risk is. The alternative is `:risk_overflows`.

## Rules that must always hold
1. A restored table is exactly symmetric, and has exactly 1 on its diagonal.
2. A restored table never gives a negative variance, for any exposure at all.
3. If encoding succeeds, the risk of each exposure that I supplied is within my tolerance, in the table that I get back from the bytes.
4. Each name stays with its own row, even if series are added, dropped or reordered from one day to the next.
5. Damaged bytes, or the wrong table for yesterday, are refused. They don't crash my program or give me another table.
6. Reusing yesterday's vectors never lets errors build up: each day is held to that day's table.
7. Bytes that an earlier version of the package wrote can still be read, and give the same table.
8. If a restored table has a guarantee, every exposure meets it, and its original risk lies in the range given.
9. Damaged bytes never give me another guarantee.

## Other rules
- A risk is a standard deviation. An exposure's amounts already include each series' volatility, since a correlation table has none.
- The bytes are trusted. Forged ones still give a valid table, but it can be any table, with any guarantee.
- There's no floor unless the caller sets one. So in an impossible table, a sample that's a perfect hedge is often refused without `risk_floor`.
- Encoding has to succeed whenever some valid table is within 90% of the limits on samples and correlations, down to a `correlation` of 1e-6, with the exceptions that README.md gives.
- A valid table that encodes without a guarantee has to encode with one whose share and floor are both at least 0.001, but for the first open question. An impossible table may be refused a guarantee, but not merely for being impossible.
- Each day has just the guarantee that was asked for that day, held to that day's original. Days with different guarantees, or none, can build on each other.
- A request that would fail without its guarantee fails for the same reason with it.
- `verify` checks the guarantee in the tolerance that it's given, whichever one the restored table stores.
- An original table may be off by 1e-6 on its diagonal, past ±1 or between its two halves. It's then held to the mean of the halves. Anything further off is refused.
- If the original table gives a sample exposure a negative variance, encoding fails, as there's no risk to keep. A variance that errors of 1e-6 in the entries could explain counts as 0. For a guarantee, any negative variance counts as a risk of 0.
- A risk may move by the larger of its share and the floor, and not by their sum.
- Names are compared byte for byte, so "Brent" and "brent" are two series. A renamed series is a new one.
- Two amounts for one series in an exposure are added. A series that the table lacks is refused, and not skipped.
- Even when it's given yesterday's table, `encode` may write one that stands alone, if that's smaller or reuse can't meet the tolerance. `decode` ignores yesterday's table for those.
