# Notes

## Open questions
- **Is a row of empty cells in the towns blank?** For now a line such as `,,`, with an empty cell for each column, counts as blank under rule 8 and is skipped. That's how a spreadsheet saves a blank row, and it can't hide a town. A line of spaces is a bad row.

## Rules that must always hold
1. An unknown distance is never treated as calm weather. This speaks of whole minutes, which is when a town is looked at.
2. An advisory whose stronger winds reach farther than its weaker winds is always flagged.
3. A track that crosses the date line always takes the short way around.
4. A restored distance is one that the center gave for that storm, wind and quarter. Nothing is carried across a missing advisory.
5. A shift is only given as a number when both arrival times are known.
6. No advisory is left out in silence, and no disagreement with the Python reader is hidden.
7. An advisory dated before its storm's previous one is always warned of, and no shift is ever worked out to or from either of the two.
8. Every line of the towns after the heading, unless it's blank, is one town, or else the run stops.

## Other rules
- FORMAT.md is the center's code. It says what an omitted distance repeats, and that every readable copy of a repeated number is rejected.
- An unknown distance is never bounded. A town in that quarter is "unknown" however far away it is, even if it's beyond the known reach of a weaker wind.
- Between two points, the latitude, the longitude and each reach change at an even pace. Nothing is forecast past the last point.
- Two points exactly 180 degrees of longitude apart are joined eastward.
- A distance that's unknown at a point is unknown all the way to the points on either side, though not at them.
- A town's distance and quarter go by the great circle from the center, on a sphere. It's inside when it's nearer than the reach.
- A town on the line between two quarters is in both, and one at the center is in all four. Inside wins over unknown, and unknown over outside.
- A town inside a stronger wind is inside the weaker ones too, whatever their distances say. A stronger wind's unknown distance casts no doubt on a weaker one's known distance.
- Flags compare known distances, restored ones included, in the same quarter of the same point. Equal reaches aren't flagged. A flagged advisory is still used. A damaged one is only rejected, since none of its groups can be trusted.
- A shift is measured from the storm's previous advisory that could be read, even across a gap in the numbers. Only the first arrival in a forecast counts.
- Dates are compared between a storm's kept advisories, by number, even across a gap. Equal times are in order, and rejected advisories play no part. An advisory in doubt is still kept, restored from and flagged, and has the same rows and arrivals.
- One bad row in the towns stops the run. Towns are listed in the file's order, and two may share a name.
- A cell in the towns spans lines if its quote is still open at the end of its line, or at a lone carriage return. The first one is reported ahead of any other bad row, unless a misplaced quote or carriage return comes before it.
- `compare` matches advisories by storm and number. If an advisory or a rejection that both readers have is repeated or out of order in one, a single last row says so, whatever else differs.
