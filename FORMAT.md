# The advisory code

An archive is a text file of advisories, in any order. Groups are separated by spaces, tabs or line ends, and a byte-order mark at the start is ignored. A line feed and any carriage returns just before it make one line end, and every other carriage return ends a line too.

    CYCLONE 202607 012 2027010406
    90000 13165 21792 31120 32150 33/// 34080 51040 52050 53030 54000
    90012 15172 21789 31140 =

An advisory is the word `CYCLONE`, three heading groups, one or more points, and `=`, which needs no space beside it.

| Heading group | Meaning |
|-|-|
| `yyyyss` | The storm: its season, and its number in that season |
| `nnn` | The advisory's number, from 001 |
| `yyyymmddhh` | The time of hour 0 in UTC, in a year from 0001 to 9998 |

A point is three groups that say when and where, and then up to twelve wind groups in any order.

| Point group | Meaning |
|-|-|
| `90hhh` | Hours after the heading's time. The first point is at 000, and each is later than the last |
| `1Gaaa` | Latitude in tenths of a degree, up to 900. G is the part of the globe: 1 north and east, 3 south and east, 5 south and west, 7 north and west |
| `2oooo` | Longitude in tenths of a degree, up to 1800 |
| `WQddd` | How far a wind reaches from the center, in nautical miles. W is 3 for 34 knots, 5 for 50 or 6 for 64. Q is 1 for NE, 2 for SE, 3 for SW or 4 for NW |

So the advisory above starts at 16.5S 179.2E, where winds of 34 knots reach 120 miles to the northeast.

## Calm, unknown and omitted
- `000` means that there's no such wind in that quarter.
- `///` means that the distance is unknown. Only a distance can be slashed.
- A wind group that's omitted is unchanged from the point before. If it was unknown, it still is.
- At hour 0, the point before is hour 0 of the same storm's advisory whose number is one less. If the archive has no such advisory, or it was rejected, the distance is unknown.

## What's rejected
An advisory that breaks any of this is rejected whole, and reading goes on after its `=` or at the next `CYCLONE`. That includes one with no `=`, since the groups that were cut off would look unchanged, and one that gives a wind group twice in a point. Text between advisories is reported in the same way. If readable advisories share a storm and a number, they're all rejected.

A stray `=` would cut groups off too. So an advisory that could otherwise be read is rejected, at the line of its `=`, when the next group is four or five characters, all digits or slashes, and isn't `90000`. It's damaged, so it doesn't count as a copy of a readable one. Any other text after the `=` leaves the advisory kept. Either way, that text is reported as well.
