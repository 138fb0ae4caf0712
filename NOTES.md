# Notes

## Rules that must always hold
1. An unknown distance is never treated as calm weather. This speaks of whole minutes, which is when a town is looked at.
2. An advisory whose stronger winds reach farther than its weaker winds is always flagged.
3. A track that crosses the date line always takes the short way around.
4. A restored distance is one that the center gave for that storm, wind and quarter. Nothing is carried across a missing advisory.
5. No advisory is left out in silence, and one that's dated before its storm's previous one is always warned of. A run only exits with 0 if every storm's advisories run from 001 with no gap.
6. One stray `=`, wherever it falls, never leaves an advisory kept with some of its groups cut off.
7. No disagreement with the Python reader is hidden.
8. Every line of the towns after the heading is one town, or else the run stops, unless it's blank. Blank rows never change the table or the exit code.
9. A shift is only given as a number when both arrival times are known. None is ever worked out to or from a misdated advisory, or the one before it.
10. A stay that lasts at least `--lasting` minutes, which by default is any stay, is never left out of `winds`, and no arrival is ever later than its start.
11. What happened is never made up. An error, a lead or a false alarm is only given when every minute that it rests on is known.
12. When the record has a town inside during a forecast that predicted `none`, that's always a miss.
13. The summary counts every row of `verify`'s table exactly once for its town, and once for `all towns`.

## Other rules
These are the ones that SPEC.md, README.md and FORMAT.md don't give.

**The winds**
- An unknown distance is never bounded. A town in that quarter is "unknown" however far away it is, even if it's beyond the known reach of a weaker wind.
- A distance that's unknown at a point is unknown all the way to the points on either side, though not at them.
- Two points exactly 180 degrees of longitude apart are joined eastward. Nothing is forecast past the last point.
- A town's distance and quarter go by the great circle from the center, on a sphere. It's inside when it's nearer than the reach.
- A town on the line between two quarters is in both, and one at the center is in all four. Off the equator, a town at the center's latitude isn't on a line. Inside wins over unknown, and unknown over outside.

**The advisories**
- Flags compare restored distances too. A damaged advisory is rejected without being flagged, since none of its groups can be trusted.
- Dates are compared between a storm's kept advisories, by number, even across a gap. Equal times are in order.
- An advisory that's flagged, or whose date is in doubt, is still kept and used, and later ones are restored from it.
- Where advisories share a time, the record runs up to the first one's point, and the last one's holds from that minute. So an earlier one's lead can be `0h00`.
- `compare` matches advisories by storm and number. If an advisory or a rejection that both readers have is repeated or out of order in one, a single last row says so, whatever else differs.

**The towns**
- Towns are listed in the file's order. Two may share a name, and each has its own rows, even in the summary.
- A row whose cells are all empty, quoted or not, is blank, however many it has. One with a space in it isn't. The heading is the first row that isn't blank, and blank rows count in line numbers.
- A cell spans lines if its quote is still open at the end of its line, or at a lone carriage return. The first one is reported ahead of any other bad row, unless a misplaced quote or carriage return comes before it.
