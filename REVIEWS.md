# Reviews

## 2027-01-09, at 2dde748
One small bug, which stops the run with a message. I saw no wrong table and no panic.

### Bug: a row of empty cells stops the run, unless it's as wide as the heading
Run `shifts`, `winds` or `verify` on sample/season.txt with these towns:

    name,latitude,longitude,note
    Labasa,-16.43,179.38,x
    ,,

- **Right answer:** Labasa's table, as if line 3 weren't there. NOTES.md says "A row of empty cells in the towns, such as `,,`, is blank", and the owner settled that in the ticket for `verify`. Neither says how many cells.
- **What it did:** no table, exit code 2, and `cyclone: in the towns: "a row has a different number of cells than the header, on line 3"`. So do `,` and `,,,` under a heading of three columns. With `,,,` under the heading above, it runs.

### For the owner to decide
Each of these follows the written rules, but could mislead someone. I saw each one.
1. **A slashed stronger wind can read as calm at 34 knots.** With `CYCLONE 202601 001 2027010400 90000 11100 21600 31000 61/// =`, a town at 10.2N 160.2E has no row in `shifts`, and the exit code is 0. At `--knots 64` it's unknown, though a town inside 64 knots is inside 34 too. The same happens when the `000` is only restored from an older advisory. Should that be unknown?
2. **A lost line reads as "unchanged".** Delete line 3 of the sample, which gives the 64-knot winds of advisory 001. Labasa and Tubou lose their arrivals from that advisory at `--knots 64`, with no new warning. The code has no count or checksum to show the loss.
3. **Some typing slips pass without a warning.** A last advisory dated 2028 for 2027 gives `8760h27 later`. A wrong part of the globe, `17100` for `11100`, sends the storm 49 degrees in twelve hours and gives a town an arrival. Both exit with 0. Should an impossible gap or speed be warned of?
4. **`dropped` doesn't always mean that the threat is over.** With `--lasting 1440`, it's printed for a forecast that has the town inside for 12 hours. Without the option, it's printed when the new forecast ends an hour after the old arrival, with the winds a few miles off and closing.
5. **A `false alarm` can be given while the storm is still coming.** With an arrival predicted for 03:03, and a last advisory at 06:00 that has the winds five minutes away, it's a false alarm, and the summary counts it as one.
6. **A damaged advisory isn't flagged,** even where its readable groups are inverted, as in `31050 61090 3x100`. It's only rejected, while SPEC.md says "always flagged".
7. **An advisory that was sent twice is lost, even if the copies are identical.** The next one's omitted distances then become unknown, for every town on the globe. Both copies are warned of.

### What I tried
- `winds`, `shifts`, `verify` and `--summary` against a minute-by-minute model of my own, on 1,600 drawn archives (75,000 rows). They had every `--knots`, `--lasting` from 1 to 1440, the date line, the pole, leap days, the years 0001 and 9998, gaps, equal and backward dates, and repeats. Four rows differed by a minute, and agreed once the model rounded the center to a millionth of a degree, as the program does.
- `compare` on 8,000 damaged copies of the sample, and `verify` on the sample cut at every byte. The readers always agreed, and no cut within an advisory passed as clean.
- About 2,500 files of towns with stray quotes, byte-order marks, odd line ends, odd numbers and odd names. No town was swallowed.
- Bad and repeated options, an empty archive, UTF-16, a pipe, a link to the program, and its own output as an archive.
- Size, on a busy machine: 100,000 advisories take 2 s to decode, 72 s to compare (the Python reader alone takes 34 s), and 86 s and 1.2 GB to verify for 200 towns. A season of hourly points for 200 towns takes 7 s, and 100,000 towns on the sample take 2 s.
- Six slips in a scratch copy, with all of which `stet prove` still passed: slashes stored as 0 miles, `verify` passing over stays of under an hour, "earlier" and "later" swapped, arrivals printed an hour late, a spell's last minute printed as its first, and the mean error doubled. I didn't run the tests on them.
