// The warnings that every command gives, of flagged, missing and misdated advisories.
import server/scenarios { CommandResult }
import ../main { Asked, each_command, run_on }
import ./fixtures {
  coast, flagged_at, gales, labasa, missing, moala_and_apia, on_the_line, one_from_14_south, season,
  season_flag, two_from_14_south, wrong_year, wrong_year_warning,
}

test "a flagged advisory is warned of, and marked in the table" with scenarios {
  command = each_command(asked => asked.lists_advisories)
  ran = run_on(command, season)
  expect ran.exit_code == 1 and ran.stderr == season_flag
  expect ran.stdout.contains(" 003! ")
  expect ran.stdout.lines().all(row => row.contains("!") == row.contains(" 003"))
}

fn flag_at(hour: Int) -> Text {
  "cyclone: storm 202607 advisory 001, hour {hour}, NW: flagged: 50 kt reaches farther than 34 kt\n"
}

test "every command warns of a flag at the first, a middle or the last point" with scenarios {
  hour = each(0, 12, 24)
  ran = run_on(each(Asked.all).line, flagged_at(hour))
  expect (ran.exit_code, ran.stderr) == (1, flag_at(hour))
}

test "every rejection and every flag gets its own warning" with scenarios {
  text = """
    CYCLONE 202608 001 2027010400 90000 13165 21792 31010 51020 61030 90006 13165 21792 61000 =
    stray =
    CYCLONE 202607 001 2027010400 90000 13165 21792 32000 52001 33000 63001 =
    CYCLONE 202607 002 2027010400 90000 13165 =
    """

  expect run_on("decode archive", text).stderr.lines().map(line => line.trim_prefix("cyclone: "))
    == [
      "line 2: rejected: expected CYCLONE",
      "line 4: rejected: expected a longitude, as 2oooo",
      "storm 202607 advisory 001, hour 0, SE: flagged: 50 kt reaches farther than 34 kt",
      "storm 202607 advisory 001, hour 0, SW: flagged: 64 kt reaches farther than 34 kt",
      "storm 202608 advisory 001, hour 0, NE: flagged: 50 kt reaches farther than 34 kt",
      "storm 202608 advisory 001, hour 0, NE: flagged: 64 kt reaches farther than 34 kt",
      "storm 202608 advisory 001, hour 0, NE: flagged: 64 kt reaches farther than 50 kt",
      "storm 202608 advisory 001, hour 6, NE: flagged: 50 kt reaches farther than 34 kt",
    ]
}

test "an advisory that was sent twice is still flagged" with scenarios {
  repeat = "rejected: another advisory has the same storm and number\n"
  text = flagged_at(12).repeat(2)
  ran = run_on(each(Asked.all).line, text)
  expect ran.stderr == "cyclone: line 1: {repeat}cyclone: line 2: {repeat}{flag_at(12).repeat(2)}"
  expect ran.exit_code == 1 and not ran.stdout.contains("202607")
}

// Drawn advisories often follow, repeat or skip one another. Each has two points, and a group for
// 34 and for 50 knots at each.
table Group | digits: Str? {
  omitted   | none
  near      | "040"
  far       | "060"
  slashed   | "///"
}

type FewNumbers = Int where 1 <= it <= 4
type Drawn { number: FewNumbers, points: [[Group; 2]; 2] }
type FewDrawn = List<Drawn> where it.size <= 6

fn Drawn.coded(self) -> Text {
  var text = "CYCLONE 202607 00{@number} 2027010400"
  for hour, groups in @points {
    text.add(" 9000{hour} 13165 21792")
    for wind, prefix in ["34", "54"] {
      if groups[wind].digits is some(digits) { text.add(" {prefix}{digits}") }
    }
  }

  "{text} =\n"
}

// Follows an omitted group back to where it was last given, as FORMAT.md says.
fn meant(all: [Drawn], drawn: Drawn, hour: Int, wind: Int) -> Group {
  if drawn.points[hour][wind] is not :omitted { return drawn.points[hour][wind] }
  if hour > 0 { return meant(all, drawn, hour - 1, wind) }
  [previous] = all.filter(other => other.number == drawn.number - 1) else return :slashed
  meant(all, previous, 0, wind)
}

test "every readable advisory is flagged just where its winds are inverted" (all: FewDrawn)
    with scenarios {
  var expected = List<Text>()
  for drawn in all {
    for hour in 0..2 {
      if meant(all, drawn, hour, 0) is :near and meant(all, drawn, hour, 1) is :far {
        expected.push(flag_at(hour).trim().replace("advisory 001", "advisory 00{drawn.number}"))
      }
    }
  }

  text = all.map(drawn => drawn.coded()).join("")
  printed = run_on("decode archive", text).stderr.lines().map(line => copy line)
  expect printed.filter(line => line.contains("flagged")).sorted() == expected.sorted()
}

test "a flag is still given when the towns can't be read" with scenarios {
  places = "{coast}\"Nowhere,0,0\n"
  command = each_command(asked => asked.reads_towns)
  ran = run_on(command, flagged_at(0), places)
  expect ran.exit_code == 2 and ran.stdout.is_empty()
  expect ran.stderr.starts_with("{flag_at(0)}cyclone: in the towns: ")
}

test "a lost advisory doesn't pass as a clean run" with scenarios {
  text = """
    {one_from_14_south}
    CYCLONE 202607 003 2027010412 90000 13152 21794 90024 13192 21794 =
    """

  stdout = """
    storm   town    adv  shift    arrival of 34 kt (UTC)
    202607  Labasa  001  first    2027-01-04 08:36
    202607  Labasa  003  unknown  unknown: possible from 2027-01-04 12:00

    """

  stderr = missing("advisory 002")
  expect run_on("shifts archive towns", text, labasa)
    == CommandResult { exit_code: 1, stdout, stderr }
}

test "a mistyped storm number doesn't start a new storm in silence" with scenarios {
  text = """
    {two_from_14_south}
    CYCLONE 202670 003 2027010412 90000 13152 21794 {gales} 90024 13192 21794 =
    """

  stdout = """
    storm   town    adv  verdict      lead  predicted 34 kt (UTC)  actual (UTC)
    202607  Labasa  001  not covered  -     2027-01-04 08:36       none
    202607  Labasa  002  not covered  -     2027-01-04 09:48       none
    202670  Labasa  003  not covered  -     2027-01-04 13:24       none

    """

  stderr = "cyclone: storm 202670 advisories 001 to 002: missing\n"
  expect run_on("verify archive towns", text, labasa)
    == CommandResult { exit_code: 1, stdout, stderr }
}

// What a drawn advisory has in store for the town on the line, or why it isn't kept.
table Outlook | copies: Int | points: Str {
  coming      | 1           | "90000 11000 21750 31100 32100 33000 34000 90020 17000 21750"
  overhead    | 1           | "90000 11000 21800 31100 32100 33100 34100"
  calm        | 1           | "90000 11000 21750 31000 32000 33000 34000"
  slashed     | 1           | "90000 11000 21750 31/// 32000 33000 34000"
  damaged     | 1           | "90000 11000"
  repeated    | 2           | "90000 11000 21800 31100 32100 33100 34100"
  missing     | 0           | ""
}

// Returns the warnings for a storm that has kept advisories with just these numbers.
fn due_for_numbers(storm: Int, kept: [Int]) -> Text {
  var stderr = ""
  for run in List.filled_by(kept.max() else 0, at => at + 1).chunks_by(number => kept.has(number)) {
    if kept.has(run[0]) { continue }
    (first, last) = (run[0].zero_pad(3), run[run.size - 1].zero_pad(3))
    numbers = if run.size == 1 { "advisory {first}" } else { "advisories {first} to {last}" }
    stderr.add("cyclone: storm {storm.zero_pad(6)} {numbers}: missing\n")
  }

  stderr
}

test "every command warns once of each run of missing numbers, and then exits with 1" (
  storms: [[Outlook; 7]; 3],
  has_rejections: Bool,
  asked: Asked,
) with scenarios {
  var messages = List<Text>(), stderr = ""
  for storm, outlooks in storms {
    var kept = List<Int>()
    for at, outlook in outlooks {
      number = at + 1
      is_sound = outlook is not (:damaged | :repeated | :missing)
      if is_sound { kept.push(number) }
      if is_sound or has_rejections {
        start = "CYCLONE 00000{storm} 00{number} 2027010100"
        messages.push("{start} {outlook.points} =\n".repeat(outlook.copies))
      }
    }

    stderr += due_for_numbers(storm, kept)
  }

  text = messages.reversed().join("")
  ran = run_on(asked.line, text)
  expect ran.stderr.lines().filter(line => not line.contains("rejected")) == stderr.lines()
  expect ran.exit_code == if ran.stderr.is_empty() { 0 } else { 1 }
  expect not ran.stdout.is_empty()
}

test "the other commands warn of a misdated advisory, and still use it" with scenarios {
  (command, printed) = each(
    ("decode archive", "202607  003  2026-01-04 12:00     0  15.7S  179.4E   *60"),
    ("compare archive", "The readers agree on every field of 5 advisories.\n"),
    ("winds archive towns", "202607  Moala  003  inside  2026-01-04 23:25"),
  )

  ran = run_on(command, wrong_year, moala_and_apia)
  expect ran.stdout.contains(printed) and not ran.stdout.contains("misdated")
  expect (ran.exit_code, ran.stderr) == (1, wrong_year_warning)
}

type FewHours = Int where 0 <= it <= 3
type Dated { number: Int, hour: FewHours, outlook: Outlook }

// Returns the warnings for one storm's kept advisories, and whether each of its rows is misdated.
fn due_for_dates(storm: Int, kept: [Dated]) -> (Text, List<(Text, Bool)>) {
  var stderr = "", in_doubt = Set<Int>(), rows = List<(Text, Bool)>()
  for at, now in kept {
    if kept.get(at - 1) is some(was) and now.hour < was.hour {
      in_doubt.extend([was.number, now.number])
      stderr.add(
        "cyclone: storm {storm} advisory 00{now.number}: misdated: 2027-01-01 0{now.hour}:00"
      )
      stderr.add(" is before advisory 00{was.number}'s 2027-01-01 0{was.hour}:00\n")
    }
  }

  for at, now in kept {
    ends = kept[..at + 1].last_items(2)
    if ends.any(end => end.outlook is not :calm) {
      rows.push(
        ("{storm}  Line  00{now.number}", at > 0 and ends.any(end => in_doubt.has(end.number)))
      )
    }
  }

  (stderr, rows)
}

test "dates that run backward are warned of, and mask just the shifts that they touch" (
  storms: [[(FewHours, Outlook); 8]; 2],
) with scenarios {
  var messages = List<Text>(), lost = "", stderr = "", rows = List<(Text, Bool)>()
  for index, drawn in storms {
    storm = 202601 + index
    var kept = List<Dated>()
    for at, (hour, outlook) in drawn {
      number = at + 1
      messages.push(
        "CYCLONE {storm} 00{number} 202701010{hour} {outlook.points} =\n".repeat(outlook.copies)
      )
      if outlook is :coming | :overhead | :calm | :slashed {
        kept.push(Dated { number, hour, outlook })
      }
    }

    (due_warnings, due_rows) = due_for_dates(storm, kept)
    lost += due_for_numbers(storm, kept.map(dated => dated.number))
    stderr += due_warnings
    rows += due_rows
  }

  text = messages.reversed().join("")
  ran = run_on("shifts archive towns", text, on_the_line)
  expect ran.stderr.lines().filter(line => not line.contains("rejected")) == (lost + stderr).lines()
  expect ran.stdout.lines()[1..].map(row => (copy row[..17], row.contains("misdated"))) == rows
  expect ran.exit_code == if ran.stderr.is_empty() { 0 } else { 1 }
}
