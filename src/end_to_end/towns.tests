// The towns' file: what's read from it, what's skipped and what stops the run.
import server/scenarios { CommandResult }
import ../main { each_command, run_on }
import ./fixtures { coast, one_from_15_south, short, two_from_14_south }

test "a bad town stops the run" with scenarios {
  places = "{coast}Nowhere,91,0\n"
  expect run_on("winds archive towns", short, places) == CommandResult {
    exit_code: 2,
    stderr: "cyclone: in the towns: \"latitude: must be -90 to 90, on line 4\"\n",
  }
}

test "ditto marks in the towns stop the run" with scenarios {
  dittos = """
    name,latitude,longitude,country
    Suva,-18.14,178.44,Fiji
    Nadi,-17.80,177.42,"
    Labasa,-16.43,179.38,"

    """

  stderr = "cyclone: in the towns: a cell can't span lines, but a quote isn't closed, on line 3\n"
  command = each_command(asked => asked.reads_towns)
  expect run_on(command, one_from_15_south, dittos) == CommandResult { exit_code: 2, stderr }
}

test "a quoted cell on one line may have commas and quotes" with scenarios {
  quoted =
    "name,latitude,longitude,note\r\n\"Moala, Lau\",-18.6,179.4,\"the \"\"old\"\" jetty\"\r\n"
  stdout = """
    storm   town        adv  shift  arrival of 34 kt (UTC)
    202607  Moala, Lau  001  first  2027-01-04 15:37

    """

  expect run_on("shifts archive towns", one_from_15_south, quoted) == CommandResult { stdout }
}

// What a spare column of the towns may hold.
table SoundCell | text: Str {
  empty         | ""
  plain         | "Fiji"
  quoted_empty  | `""`
  quoted_comma  | `"Lau, Fiji"`
  quoted_ditto  | `""""`
}

table SpanningCell   | text: Str {
  ditto              | `"`
  open_after_doubled | `"the ""old""`
  line_feed          | "\"old\njetty\""
  carriage_return    | "\"old\rjetty\""
  both               | "\"old\r\n\r\njetty\""
}

// A line has a spare cell at each end, and may come after a blank one.
type TownLine { spares: [SoundCell; 2], follows_blank: Bool, ends_in_crlf: Bool }
type SpareIndex = Int where 0 <= it < 12
type Spans = List<(SpareIndex, SpanningCell)> where it.size <= 3
type QuoteFault = spans_lines | one_cell | text_after_quote

// An open left cell doesn't span lines after all, if a quote in the right one closes it.
fn quote_fault(left: Str, right: Str) -> QuoteFault {
  is_closed = left.count(`"`) % 2 == 1 and right.replace(`""`, "").starts_with(`"`)
  if not is_closed { :spans_lines } else if right == `"` { :one_cell } else { :text_after_quote }
}

test "each line of the towns is one town, or the first cell to span lines stops the run" (
  lines: [TownLine; 6],
  spans: Spans,
  has_mark: Bool,
) with scenarios {
  spanning = Map.of_pairs(spans)
  var text = if has_mark { "\u{feff}" } else { "" }, faults = List<(QuoteFault, Int)>()
  for at, line in lines {
    end = if line.ends_in_crlf { "\r\n" } else { "\n" }
    if line.follows_blank { text.add(end) }

    var spares = if at == 0 {
      ["left", "right"]
    } else {
      [line.spares[0].text, line.spares[1].text]
    }

    for side in 0..2 {
      if spanning.get(2 * at + side) is some(cell) { spares[side] = cell.text }
    }

    if spanning.has(2 * at) or spanning.has(2 * at + 1) {
      faults.push((quote_fault(spares[0], spares[1]), text.count("\n") + 1))
    }

    middle = if at == 0 { "name,latitude,longitude" } else { "T{at},-15,179.4" }
    text.add("{spares[0]},{middle},{spares[1]}{end}")
  }

  ran = run_on("winds archive towns", one_from_15_south, text)

  // The first fault is reported, unless a cell spans lines while the text is still CSV.
  still_csv = faults[..faults.find_where(found => found.0 is :text_after_quote) else faults.size]
  reported = still_csv.first_where(found => found.0 is :spans_lines) else faults.first()
  if reported is some((fault, line)) {
    expect (ran.exit_code, ran.stdout) == (2, "")
    expect ran.stderr.contains("span lines") == (fault is :spans_lines)
    expect ["\n", "\"", " "].any(next => ran.stderr.contains("on line {line}{next}"))
  } else {
    expect (ran.exit_code, ran.stderr) == (0, "")
    expect ran.stdout.lines()[1..].map(row => row[8..10]) == ["T1", "T2", "T3", "T4", "T5"]
  }
}

test "a row of empty cells is blank, however many it has" with scenarios {
  places = """
    name,latitude,longitude,note
    Labasa,-16.43,179.38,x
    ,,
    ""
    ,"",,,,
    Savusavu,-16.78,179.33,
    ,
    """

  stdout = """
    storm   town      adv  shift       arrival of 34 kt (UTC)
    202607  Labasa    001  first       2027-01-04 08:36
    202607  Labasa    002  1h12 later  2027-01-04 09:48
    202607  Savusavu  001  first       2027-01-04 10:42
    202607  Savusavu  002  1h12 later  2027-01-04 11:54

    """

  expect run_on("shifts archive towns", two_from_14_south, places) == CommandResult { stdout }
}

test "the heading is the first row that isn't blank" with scenarios {
  stdout = """
    storm   town    adv  shift       arrival of 34 kt (UTC)
    202607  Labasa  001  first       2027-01-04 08:36
    202607  Labasa  002  1h12 later  2027-01-04 09:48

    """

  places = "\u{feff},,\r\n\r\n,\r\nname,latitude,longitude\r\nLabasa,-16.43,179.38\r\n"
  expect run_on("shifts archive towns", two_from_14_south, places) == CommandResult { stdout }
}

test "blank rows still count in line numbers" with scenarios {
  places = ",,\nname,latitude,longitude\n,\nLabasa,-16.43,179.38\nSavusavu,,\n"
  ran = run_on("winds archive towns", two_from_14_south, places)
  expect (ran.exit_code, ran.stdout) == (2, "") and ran.stderr.ends_with("on line 5\"\n")
}
