# Reviews

The three bugs below have since been fixed, as have questions 10 and 13. The owner settled the other twelve questions as they're built.

## 2027-01-09, at 2dde748
One small bug, which stops the run with a message. I saw no wrong table and no panic.

### Bug: a row of empty cells stops the run, unless it's as wide as the heading
Run `shifts`, `winds` or `verify` on sample/season.txt with these towns:

    name,latitude,longitude,note
    Labasa,-16.43,179.38,x
    ,,

- **Right answer:** Labasa's table, as if line 3 weren't there. NOTES.md says "A row of empty cells in the towns, such as `,,`, is blank", and the owner settled that in the ticket for `verify`. Neither says how many cells.
- **What it did:** no table, exit code 2, and `cyclone: in the towns: "a row has a different number of cells than the header, on line 3"`. So do `,` and `,,,` under a heading of three columns. With `,,,` under the heading above, it runs.

### For the owner to decide
Each of these follows the written rules, but could mislead someone. I saw each one.
1. **A slashed stronger wind can read as calm at 34 knots.** With `CYCLONE 202601 001 2027010400 90000 11100 21600 31000 61/// =`, a town at 10.2N 160.2E has no row in `shifts`, and the exit code is 0. At `--knots 64` it's unknown, though a town inside 64 knots is inside 34 too. The same happens when the `000` is only restored from an older advisory. Should that be unknown?
2. **A lost line reads as "unchanged".** Delete line 3 of the sample, which gives the 64-knot winds of advisory 001. Labasa and Tubou lose their arrivals from that advisory at `--knots 64`, with no new warning. The code has no count or checksum to show the loss.
3. **Some typing slips pass without a warning.** A last advisory dated 2028 for 2027 gives `8760h27 later`. A wrong part of the globe, `17100` for `11100`, sends the storm 49 degrees in twelve hours and gives a town an arrival. Both exit with 0. Should an impossible gap or speed be warned of?
4. **`dropped` doesn't always mean that the threat is over.** With `--lasting 1440`, it's printed for a forecast that has the town inside for 12 hours. Without the option, it's printed when the new forecast ends an hour after the old arrival, with the winds a few miles off and closing.
5. **A `false alarm` can be given while the storm is still coming.** With an arrival predicted for 03:03, and a last advisory at 06:00 that has the winds five minutes away, it's a false alarm, and the summary counts it as one.
6. **A damaged advisory isn't flagged,** even where its readable groups are inverted, as in `31050 61090 3x100`. It's only rejected, while SPEC.md says "always flagged".
7. **An advisory that was sent twice is lost, even if the copies are identical.** The next one's omitted distances then become unknown, for every town on the globe. Both copies are warned of.

### What I tried
- `winds`, `shifts`, `verify` and `--summary` against a minute-by-minute model of my own, on 1,600 drawn archives (75,000 rows). They had every `--knots`, `--lasting` from 1 to 1440, the date line, the pole, leap days, the years 0001 and 9998, gaps, equal and backward dates, and repeats. Four rows differed by a minute, and agreed once the model rounded the center to a millionth of a degree, as the program does.
- `compare` on 8,000 damaged copies of the sample, and `verify` on the sample cut at every byte. The readers always agreed, and no cut within an advisory passed as clean.
- About 2,500 files of towns with stray quotes, byte-order marks, odd line ends, odd numbers and odd names. No town was swallowed.
- Bad and repeated options, an empty archive, UTF-16, a pipe, a link to the program, and its own output as an archive.
- Size, on a busy machine: 100,000 advisories take 2 s to decode, 72 s to compare (the Python reader alone takes 34 s), and 86 s and 1.2 GB to verify for 200 towns. A season of hourly points for 200 towns takes 7 s, and 100,000 towns on the sample take 2 s.
- Six slips in a scratch copy, with all of which `stet prove` still passed: slashes stored as 0 miles, `verify` passing over stays of under an hour, "earlier" and "later" swapped, arrivals printed an hour late, a spell's last minute printed as its first, and the mean error doubled. I didn't run the tests on them.

## 2027-01-09, second review, at c267744
This one looked where the review above didn't. It found two small bugs, each of which stops the run with a message, and no wrong table. The code hasn't changed, so the bug above is still open.

### Bug: `compare` panics if its Python process is killed
Make an archive of 20,000 copies of the sample's first advisory, each with its own storm number. Run `compare` on it, and `kill -9` its `python3` process after a second or two, as a machine that's short of memory would. Running it under `ulimit -t 2` does the same.

- **Right answer:** a message, and exit code 2. README.md says "It exits with 2 if it couldn't run", and it does when Python raises `MemoryError` or can't start.
- **What it did:** `stopped: Panic at std/foreign.stet:193 "A call of foreign code failed. …"`, a stack trace, and exit code 101. It printed no table, so it didn't claim that the readers agree.

### Bug: a row of empty cells above the heading stops the run
Run `shifts`, `winds` or `verify` on sample/season.txt with these towns, as from a spreadsheet whose top row is empty:

    ,,
    name,latitude,longitude
    Labasa,-16.43,179.38

- **Right answer:** Labasa's table. NOTES.md says that such a row is blank, and an empty line in the same place is skipped. Unlike the row in the first review, this one is as wide as the heading.
- **What it did:** no table, exit code 2, and `cyclone: in the towns: "name: there's no column with this name (no field matches '' or '' or ''), on line 1"`.

### For the owner to decide
These go on from the seven above. Each follows the written rules, and I saw each one.

8. **A town due west or east of the center is in only one quarter.** Take `CYCLONE 202601 001 2027010400 90000 11150 21600 31050 32050 33/// 34050 90012 11150 21595 =`. A town at 15.0N 158E, straight ahead of the storm, has no row in `winds`, and the exit code is 0. By the great circle it's just inside the NW quarter, so the slashed SW distance is ignored. Due north or south, it would be in both quarters. Positions are only coded to six miles, so should a town that near a line be in both?
9. **An unchanged forecast can read `12h00 later`.** Advisory 001 has a town inside from 03:02, and again from 15:02 as the storm turns back. Advisory 002, at 12:00, has the same track from there on. `shifts` sets its 15:02 against 03:02, which has already passed, and exits with 0.
10. **A missing advisory isn't warned of.** Delete advisory 002 from the sample. There's no warning at all, and the exit code goes from 1 to 0. That's because 003's omitted distances become unknown, so it loses its flag. A mistyped storm number also exits with 0, and starts a new storm.
11. **Two wrong dates in a row still give a shift of a year.** Date the sample's 002 and 003 in 2026. Only 002 is warned of, and Tubou's row for 004 reads `8759h53 later`.
12. **A verdict that rests on a flagged advisory has no `!`.** With a mistyped `61900` at hour 0 of advisory 002, the record puts a town 660 miles away inside. The sound advisory 001 is then `missed`, unmarked, and the summary counts the miss. The flag is only on standard error.
13. **A stray `=` ends an advisory early, and that part is kept.** In `90000 11000 21600=31/// 90012 …`, the slashed distance is restored as the previous advisory's `000`, which is calm, and the later points are lost. It exits with 1, but only says `rejected: expected CYCLONE`, while the advisory stays in use.
14. **Towns that are cut short can read as calm.** A file that ends in `Labasa,-16.43,17`, with no line end, puts Labasa at 17E. It has no row, and the exit code is 0. A file with only a heading also exits with 0.

### What I tried
- `decode`'s whole table and the number of flags against known answers, on 300 archives from the Python encoder (10,700 rows), at the limits of every field. They all matched.
- `winds`, `shifts` and `verify` on 500 drawn storms with towns on the same grid, for many ties (26,000 rows). Turning the globe, mirroring it either way and reversing the archive changed no row. Slashing distances never made a listed minute calm, with or without `--lasting`.
- `compare` with each of the 256 bytes put in, or put in place of another, at every position of an advisory. The readers agreed.
- `encode` with repeats, zones, wrong types and groups hidden in a value. It never wrote a wrong archive. For a time that isn't a `datetime`, or a distance that isn't a `Reach`, it raises `AttributeError` and not the `ValueError` that it promises.
- The release moved to an odd path, started from the PATH or a link, without its Python folder, with an empty environment, and beside decoy Python modules. Also 24 runs at once, closed or full output, and an archive replaced while in use.
- Fifty files of towns with repeated, empty or miscased headings, control characters and decimal commas, and two archives joined with a byte-order mark between them.
- The slowest shapes that I could find, none of which a real season has. `winds` takes 2.5 s for 200,000 rows from one advisory. `shifts` takes 7 s, up from 0.1 s, if all 200 towns lie on a storm's meridian. `compare` takes 7 s on 30 MB of noise, and 68 s on two million rejections.
