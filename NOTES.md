# Notes

## Rules that must always hold
1. An unknown distance is never treated as calm weather. This speaks of whole minutes, which is when a town is looked at.
2. An advisory whose stronger winds reach farther than its weaker winds is always flagged.
3. A track that crosses the date line always takes the short way around.
4. A restored distance is one that the center gave for that storm, wind and quarter. Nothing is carried across a missing advisory.
5. A shift is only given as a number when both arrival times are known.
6. No advisory is left out in silence, and no disagreement with the Python reader is hidden.
7. An advisory dated before its storm's previous one is always warned of, and no shift is ever worked out to or from either of the two.
8. Every line of the towns after the heading, unless it's blank, is one town, or else the run stops.
9. What happened is never made up. An error, a lead or a false alarm is only given when every minute that it rests on is known.
10. When the record has a town inside during a forecast that predicted `none`, that's always a miss.
11. The summary counts every row of `verify`'s table exactly once for its town, and once for `all towns`.
12. A stay that lasts at least `--lasting` minutes is never left out of `winds`, and no arrival is ever later than its start.
13. Without `--lasting`, or with `--lasting 1`, no stay is passed over.
14. One stray `=`, wherever it falls, never leaves an advisory kept with some of its groups cut off.
15. A run only exits with 0 if every storm's advisories run from 001 with no gap.
16. Blank rows in the towns never change the table or the exit code.

## Other rules
- FORMAT.md is the center's code. It says what an omitted distance repeats, when an advisory goes on after its `=`, and that every readable copy of a repeated number is rejected.
- An unknown distance is never bounded. A town in that quarter is "unknown" however far away it is, even if it's beyond the known reach of a weaker wind.
- Between two points, the latitude, the longitude and each reach change at an even pace. Nothing is forecast past the last point.
- Two points exactly 180 degrees of longitude apart are joined eastward.
- A distance that's unknown at a point is unknown all the way to the points on either side, though not at them.
- A town's distance and quarter go by the great circle from the center, on a sphere. It's inside when it's nearer than the reach.
- A town on the line between two quarters is in both, and one at the center is in all four. Off the equator, a town at the center's latitude isn't on a line. Inside wins over unknown, and unknown over outside.
- A town inside a stronger wind is inside the weaker ones too, whatever their distances say. A stronger wind's unknown distance casts no doubt on a weaker one's known distance.
- Flags compare known distances, restored ones included, in the same quarter of the same point. Equal reaches aren't flagged. A flagged advisory is still used. A damaged one is only rejected, since none of its groups can be trusted.
- A shift is measured from the storm's previous advisory that could be read, even across a gap in the numbers. Only the first arrival in a forecast counts.
- A stay is an unbroken run of minutes inside the winds, within one forecast, and its length includes its first and last minutes. It counts if it lasts at least `--lasting` minutes, or includes the forecast's first or last minute. Stays are never added together.
- Any other stay is a brush, unless it would count if the town were inside at every unknown minute. Then it's in doubt, and is kept. An unknown spell is never passed over, however short it is. So `winds` leaves out only the brushes.
- In `shifts`, the arrival is the start of the first stay that counts. It's unknown if an unknown spell or a stay in doubt comes first, and then runs from that one's start to the start of the first stay that counts, if there is one.
- `--lasting` is a whole number from 1 to 1440. Only `winds` and `shifts` take it, so `verify` judges every minute.
- Dates are compared between a storm's kept advisories, by number, even across a gap. Equal times are in order, and rejected advisories play no part. An advisory in doubt is still kept, restored from and flagged, and has the same rows and arrivals.
- One bad row in the towns stops the run. Towns are listed in the file's order, and two may share a name.
- A row of the towns whose cells are all empty, quoted or not, is blank, however many it has. One with a space in it isn't. The heading is the first row that isn't blank, and blank rows count in line numbers.
- A cell in the towns spans lines if its quote is still open at the end of its line, or at a lone carriage return. The first one is reported ahead of any other bad row, unless a misplaced quote or carriage return comes before it.
- `compare` matches advisories by storm and number. If an advisory or a rejection that both readers have is repeated or out of order in one, a single last row says so, whatever else differs.
- A storm's record is the hour-0 points of its kept advisories, restored distances included, from the first one's time through the last's. A storm with any misdated advisory has no record.
- Between neighbors whose numbers differ by one and that are at most 24 hours apart, the record moves as a forecast does. Between any others, every minute is unknown for every town, though not the minutes of the two advisories.
- Where advisories share a time, the record runs up to the first one's point, and the last one's holds from that minute. So an earlier one's lead can be `0h00`.
- An actual arrival is the first minute, from the advisory's own time on, when the record has the town inside, even after the forecast's end. It's unknown if an unknown minute comes first, and `none` if the record has neither.
- In `verify`, the first of these that fits decides. A town that's inside at the advisory's own hour 0 has no row. A storm with no record is `misdated`. A prediction of `none` is `missed` if the record has the town inside from the forecast's start through its end, else `unknown` if it has an unknown minute there, and else has no row. If either arrival is unknown, so is the verdict. Two times give an error. A predicted time with no actual one is a `false alarm` up to the record's last minute, and `not covered` after it.
- A lead is given whenever the actual arrival is a time, even if the prediction is unknown.
- The summary's mean error is over rows, whether early or late, and is rounded to the nearest minute with halves up. Towns that share a name each have their own row.
