# Notes

## Rules that must always hold
1. A restored table is exactly symmetric, has exactly 1 on its diagonal, and never gives a negative variance, for any exposure at all. The same goes for its text.
2. If encoding succeeds, the risk of each exposure that I supplied is within my tolerance, in the table that I get back from the bytes. Each day is held to that day's table, so reusing yesterday's vectors never lets errors build up.
3. Encoding succeeds whenever some valid table is within 90% of the limits on samples and correlations, in any order of the samples, down to a `correlation` of 1e-6, with the exceptions that README.md gives. This is the rule of 90%.
4. If a restored table has a guarantee, every exposure meets it, against that day's original, and its original risk lies in the range given.
5. A valid table that encodes without a guarantee also encodes with one whose share and floor are both at least 0.001, unless a sample's risk may not move at all. An impossible table may be refused a guarantee, but not merely for being impossible.
6. Each name stays with its own row, even if series are added, dropped or reordered from one day to the next. In the text it heads its own row and column, whatever characters it has.
7. Damaged bytes, or the wrong table for yesterday, are refused. They don't crash my program, or give me another table or another guarantee.
8. Bytes that an earlier version of the package wrote can still be read, and give the same table.
9. No entry in the text is further from its restored correlation than the footnote says, and asking for more decimals never gives a larger footnote.

## Other rules
- Names are compared byte for byte, so "Brent" and "brent" are two series. A renamed series is a new one.
- A restored risk is never counted as 0 for being small. So with no floor, a sample of 1,000,000 and -999,999.9 in two pegged series is refused: its original risk of 0.1 counts as 0, and no valid table gives it less than 0.1. A floor of 1 is enough for it.
- If the original table gives a sample exposure a negative variance, encoding fails, as there's no risk to keep. A variance that errors of 1e-6 in the entries could explain counts as 0.
- In an impossible table, a sample that's a perfect hedge is often refused unless `risk_floor` is set.
- A risk may move by the larger of its share and the floor, and not by their sum.
- A request that would fail without its guarantee fails for the same reason with it.
- The high end of a range is infinity if it's too large for a float, so a range is refused just when a risk is.
- Even when it's given yesterday's table, `encode` may write one that stands alone, if that's smaller or reuse can't meet the tolerance. `decode` ignores yesterday's table for those.
- The bytes are trusted. Forged ones still give a valid table, but it can be any table, with any guarantee.
- Entries in the text are also moved if the nearest ones are too close to impossible to tell. That's when their lowest variance, for an exposure of size 1, isn't 0 but is under about 2e-12 for 60 series, or 5e-10 for 1,000.
- When entries have to be moved, keeping the footnote small comes before moving few of them. A peg may then be written as less than 1.
- If the closest text that's found has fewer decimals than were asked for, it's written with zeros for the rest.
- The footnote is rounded up, by less than 3e-16, so that it's never too small.
