# Notes

## Open questions
- **Which code does the center really use?** SPEC.md gives no layout and no sample, so FORMAT.md defines one.
- **Unchanged since when?** An omitted distance repeats the point before it in the same advisory. At hour 0 it repeats hour 0 of the storm's previous advisory, and not what that one forecast. With nothing to repeat, it's unknown.
- **May an unknown distance ever be bounded?** For now, never. A town in that quarter is "unknown" however far away it is, even if it's beyond the known reach of a weaker wind. That's safe, but it lists distant towns.
- **Which winds are "strong"?** 34 knots or more, unless `--knots` says 50 or 64.
- **Is a repeated advisory number a correction?** Nothing says which copy is right, so every readable copy is reported and left out.

## Rules that must always hold
1. An unknown distance is never treated as calm weather.
2. An advisory whose stronger winds reach farther than its weaker winds is always flagged.
3. A track that crosses the date line always takes the short way around.
4. A restored distance is one that the center gave for that storm, wind and quarter. Nothing is carried across a missing advisory.
5. A shift is only given as a number when both arrival times are known.
6. No advisory is left out in silence, and no disagreement with the Python reader is hidden.

## Other rules
