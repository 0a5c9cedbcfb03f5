# Notes

## Open questions
- **Should a restored risk that's only noise count as 0 too?** The ticket says so only of the original's, and that's how it's taken. So with no floor, a sample of 1,000,000 and -999,999.9 in two pegged series is now refused: its risk of 0.1 counts as 0, and no valid table gives it less than 0.1. A floor of 1 is enough for it.

## Rules that must always hold
1. A restored table is exactly symmetric, and has exactly 1 on its diagonal. So is its text.
2. A restored table never gives a negative variance, for any exposure at all. Nor does its text.
3. If encoding succeeds, the risk of each exposure that I supplied is within my tolerance, in the table that I get back from the bytes.
4. Each name stays with its own row, even if series are added, dropped or reordered from one day to the next.
5. Damaged bytes, or the wrong table for yesterday, are refused. They don't crash my program or give me another table.
6. Reusing yesterday's vectors never lets errors build up: each day is held to that day's table.
7. Bytes that an earlier version of the package wrote can still be read, and give the same table.
8. If a restored table has a guarantee, every exposure meets it, and its original risk lies in the range given.
9. Damaged bytes never give me another guarantee.
10. In the text, each name heads its own row and column, whatever characters it has.
11. No entry in the text is further from its restored correlation than the footnote says.
12. Asking for more decimals never gives a larger footnote.

## Other rules
- A risk is a standard deviation. An exposure's amounts already include each series' volatility, since a correlation table has none.
- The bytes are trusted. Forged ones still give a valid table, but it can be any table, with any guarantee.
- There's no floor unless the caller sets one. So in an impossible table, a sample that's a perfect hedge is often refused without `risk_floor`.
- Encoding has to succeed whenever some valid table is within 90% of the limits on samples and correlations, in any order of the samples, down to a `correlation` of 1e-6, with the exceptions that README.md gives.
- A valid table that encodes without a guarantee has to encode with one whose share and floor are both at least 0.001, unless a sample's risk may not move at all. An impossible table may be refused a guarantee, but not merely for being impossible.
- The high end of a range is infinity if it's too large for a float, so a range is refused just when a risk is.
- Each day has just the guarantee that was asked for that day, held to that day's original. Days with different guarantees, or none, can build on each other.
- A request that would fail without its guarantee fails for the same reason with it.
- `verify` checks the guarantee in the tolerance that it's given, whichever one the restored table stores.
- An original table may be off by 1e-6 on its diagonal, past ±1 or between its two halves. It's then held to the mean of the halves. Anything further off is refused.
- If the original table gives a sample exposure a negative variance, encoding fails, as there's no risk to keep. A variance that errors of 1e-6 in the entries could explain counts as 0. For a guarantee, any negative variance counts as a risk of 0.
- An exposure's risk in the original table counts as 0 if it's at most 1e-7 of the sum of its amounts, ignoring their signs, after those for one series are added. A restored risk isn't rounded that way, and a guarantee and its ranges are still about the risk before it's counted as 0.
- A risk may move by the larger of its share and the floor, and not by their sum.
- Names are compared byte for byte, so "Brent" and "brent" are two series. A renamed series is a new one.
- Two amounts for one series in an exposure are added. A series that the table lacks is refused, and not skipped.
- Even when it's given yesterday's table, `encode` may write one that stands alone, if that's smaller or reuse can't meet the tolerance. `decode` ignores yesterday's table for those.
- Entries in the text are also moved if the nearest ones are too close to impossible to tell. That's when their lowest variance, for an exposure of size 1, isn't 0 but is under about 2e-12 for 60 series, or 5e-10 for 1,000.
- If the closest text that's found has fewer decimals than were asked for, it's written with zeros for the rest.
- When entries have to be moved, keeping the footnote small comes before moving few of them. A peg may then be written as less than 1. Nearly pegged series may instead be written as pegs, which gives their spreads a risk of 0.
- The footnote is rounded up, by less than 3e-16, so that it's never too small.
