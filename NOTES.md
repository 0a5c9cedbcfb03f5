# Notes

## Open questions
- **What is "risk"?** It's taken to be a standard deviation, the square root of the variance. An exposure's amounts already include each series' volatility, since a correlation table has none.
- **How close must the entries be?** SPEC.md only bounds the sample exposures' risks, which would leave the rest of the table free to be anything. So the caller also gives a bound on each correlation, and can turn it off.
- **When may encoding fail?** SPEC.md lets it report failure, and doesn't say when. It's taken to have to succeed whenever some valid table is within 90% of each tolerance, with the exceptions that README.md gives.
- **Must a perfect hedge be kept without a floor?** Its risk is 0, so a share of it leaves no room. In a valid table it's usually kept. In an impossible one it's often refused, even where an answer exists, and the caller has to set `risk_floor`. The alternative is a floor by default, which would loosen every tolerance without being asked.
- **May the bytes come from someone who isn't trusted?** It's taken that they don't. Forged bytes still give a valid table, but it can be any table, and 27 KB of them can take 400 MB to decode. The alternative is a signature, and a limit that the caller gives to `decode`.

## Rules that must always hold
1. A restored table is exactly symmetric, and has exactly 1 on its diagonal.
2. A restored table never gives a negative variance, for any exposure at all.
3. If encoding succeeds, the risk of each exposure that I supplied is within my tolerance, in the table that I get back from the bytes.
4. Each name stays with its own row, even if series are added, dropped or reordered from one day to the next.
5. Damaged bytes, or the wrong table for yesterday, are refused. They don't crash my program or give me another table.
6. Reusing yesterday's vectors never lets errors build up: each day is held to that day's table.
7. Bytes that an earlier version of the package wrote can still be read, and give the same table.

## Other rules
- An original table may be off by 1e-6 on its diagonal, past ±1 or between its two halves. It's then held to the mean of the halves. Anything further off is refused.
- If the original table gives a sample exposure a negative variance, encoding fails, as there's no risk to keep. A variance that errors of 1e-6 in the entries could explain counts as 0.
- A risk may move by the larger of its share and the floor, and not by their sum.
- Names are compared byte for byte, so "Brent" and "brent" are two series. A renamed series is a new one.
- Two amounts for one series in an exposure are added. A series that the table lacks is refused, and not skipped.
- Even when it's given yesterday's table, `encode` may write one that stands alone, if that's smaller or reuse can't meet the tolerance. `decode` ignores yesterday's table for those.
