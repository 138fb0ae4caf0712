// `shifts`, with and without --lasting.
import server/scenarios { CommandResult }
import ../main { each_command, run_on }
import ./fixtures {
  back_and_forth, gales, heading, missing, moala_and_apia, on_the_edge, on_the_line, season,
  season_flag, slashed_behind, wrong_year, wrong_year_warning,
}

const sample_towns: Str = embed "../../sample/towns.csv"

test "shifts tabulates the sample season" with scenarios {
  stdout = """
    storm   town        adv   shift         arrival of 34 kt (UTC)
    202607  Labasa      001   first         2027-01-04 09:55
    202607  Labasa      002   0h35 earlier  2027-01-04 09:20
    202607  Labasa      003!  arrived       already inside
    202607  Labasa      004   ongoing       already inside
    202607  Suva        001   first         2027-01-04 16:05
    202607  Suva        002   dropped       none
    202607  Tubou       001   first         2027-01-04 22:45
    202607  Tubou       002   2h46 earlier  2027-01-04 19:59
    202607  Tubou       003!  1h02 later    2027-01-04 21:01
    202607  Tubou       004   0h07 earlier  2027-01-04 20:54
    202607  Nuku'alofa  001   first         2027-01-05 19:19
    202607  Nuku'alofa  002   2h55 earlier  2027-01-05 16:24
    202607  Nuku'alofa  003!  2h19 later    2027-01-05 18:43
    202607  Nuku'alofa  004   unknown       unknown: possible from 2027-01-05 06:01

    """

  expect run_on("shifts archive towns", season, sample_towns)
    == CommandResult { exit_code: 1, stdout, stderr: season_flag }
}

// At 30.02 knots, winds that reach 100 miles ahead take 401 minutes to cover the other 200.2.
test "a shift spans a missing advisory, but never two storms" with scenarios {
  text = """
    CYCLONE 202601 001 2026123118 90000 11000 21750 31100 32100 33000 34000 90020 17000 21750 =
    CYCLONE 202601 003 2027010100 90000 11000 21750 31100 32100 33000 34000 90020 17000 21750 =
    CYCLONE 202601 005 2027010103 90000 11000 21750 90020 17000 21750 =
    CYCLONE 202602 001 2027020100 90000 17000 21750 31000 32000 33100 34100 90020 11000 21750 =
    """

  expect run_on("shifts archive towns", text, on_the_line).stdout.lines()[1..] == [
    "202601  Line  001  first       2027-01-01 00:41",
    "202601  Line  003  6h00 later  2027-01-01 06:41",
    "202601  Line  005  unknown     unknown: possible from 2027-01-01 03:00",
    "202602  Line  001  first       2027-02-01 06:41",
  ]
}

// Advisory 005 ends before the time that was predicted, and 007 starts after it.
test "shifts has a row for every kind of change, and none while a town stays clear" with scenarios {
  coming = "90000 11000 21750 31100 32100 33000 34000 90020 17000 21750 ="
  overhead = "90000 11000 21800 31100 32100 33100 34100 ="
  calm = "90000 11000 21750 31000 32000 33000 34000"
  text = """
    CYCLONE 202601 001 2027010100 {coming}
    CYCLONE 202601 002 2027010103 {calm} 90020 17000 21750 =
    CYCLONE 202601 003 2027010106 {calm} =
    CYCLONE 202601 004 2027010112 {coming}
    CYCLONE 202601 005 2027010113 {calm} 90005 17000 21750 =
    CYCLONE 202601 006 2027010114 {coming}
    CYCLONE 202601 007 2027010121 {calm} 90020 17000 21750 =
    CYCLONE 202601 008 2027010200 {overhead}
    CYCLONE 202601 009 2027010203 {overhead}
    CYCLONE 202601 010 2027010206 {calm} =
    CYCLONE 202601 011 2027010209 {coming}
    CYCLONE 202601 012 2027010209 {coming}
    CYCLONE 202601 013 2027010212 {calm.replace("31000", "31///")} 90020 17000 21750 =
    CYCLONE 202601 014 2027010215 {calm} =
    """

  expect run_on("shifts archive towns", text, on_the_line).stdout.lines()[1..] == [
    "202601  Line  001  first        2027-01-01 06:41",
    "202601  Line  002  dropped      none",
    "202601  Line  004  new          2027-01-01 18:41",
    "202601  Line  005  not covered  none",
    "202601  Line  006  new          2027-01-01 20:41",
    "202601  Line  007  not covered  none",
    "202601  Line  008  arrived      already inside",
    "202601  Line  009  ongoing      already inside",
    "202601  Line  010  ended        none",
    "202601  Line  011  new          2027-01-02 15:41",
    "202601  Line  012  unchanged    2027-01-02 15:41",
    "202601  Line  013  unknown      unknown: possible from 2027-01-02 12:00",
    "202601  Line  014  unknown      none",
  ]
}

test "shifts follows one town from not covered through ongoing to ended" with scenarios {
  text = """
    CYCLONE 202607 001 2027010400 90000 11000 21600 {gales} 90024 11000 21648 =
    CYCLONE 202607 002 2027010403 90000 11000 21606 90006 11000 21618 =
    CYCLONE 202607 003 2027010406 90000 11000 21612 90024 11000 21660 =
    CYCLONE 202607 004 2027010415 90000 11000 21630 90006 11000 21642 =
    CYCLONE 202607 005 2027010418 90000 11000 21636 90006 11000 21648 =
    CYCLONE 202607 006 2027010500 90000 11000 21648 90006 11000 21660 =
    CYCLONE 202607 007 2027010506 90000 11000 21660 =
    """

  stdout = """
    storm   town  adv  shift        arrival of 34 kt (UTC)
    202607  Near  001  first        2027-01-04 12:32
    202607  Near  002  not covered  none
    202607  Near  003  new          2027-01-04 12:32
    202607  Near  004  arrived      already inside
    202607  Near  005  ongoing      already inside
    202607  Near  006  ended        none

    """

  places = "{heading}Near,0.1,163.5\n"
  expect run_on("shifts archive towns", text, places) == CommandResult { stdout }
}

test "shifts works out the winds that --knots asks for" with scenarios {
  text = """
    CYCLONE 202601 001 2027010100
    90000 11000 21750 31100 32100 51060 52060 61030 62030 90020 17000 21750 =
    CYCLONE 202601 002 2027010100
    90000 11000 21750 31110 32110 51080 52080 61045 62045 90020 17000 21750 =
    """

  (knots, first, shift, second) = each(
    (34, "06:41", "0h20 earlier", "06:21"),
    (50, "08:01", "0h40 earlier", "07:21"),
    (64, "09:01", "0h30 earlier", "08:31"),
  )

  expect run_on("shifts archive towns --knots {knots}", text, on_the_line).stdout.lines() == [
    "storm   town  adv  shift         arrival of {knots} kt (UTC)",
    "202601  Line  001  first         2027-01-01 {first}",
    "202601  Line  002  {shift}  2027-01-01 {second}",
  ]
}

test "a mistyped date doesn't pass as a shift" with scenarios {
  stdout = """
    storm   town   adv  shift       arrival of 34 kt (UTC)
    202607  Moala  001  first       2027-01-04 21:37
    202607  Moala  002  misdated    2027-01-04 22:49
    202607  Moala  003  misdated    2026-01-04 23:25
    202607  Moala  004  misdated    2027-01-05 00:37
    202607  Moala  005  1h12 later  2027-01-05 01:49

    """

  expect run_on("shifts archive towns", wrong_year, moala_and_apia)
    == CommandResult { exit_code: 1, stdout, stderr: wrong_year_warning }
}

test "winds that are still to come haven't ended, even across a gap" with scenarios {
  text = """
    CYCLONE 202607 001 2027010412 90000 13180 21794 {gales} 90024 13220 21794 =
    CYCLONE 202607 003 2027010400 90000 13100 21794 {gales} 90024 13140 21794 =
    """

  stdout = """
    storm   town   adv  shift     arrival of 34 kt (UTC)
    202607  Moala  001  first     already inside
    202607  Moala  003  misdated  none

    """

  stderr = missing("advisory 002")
    + "cyclone: storm 202607 advisory 003: misdated: 2027-01-04 00:00 is before advisory 001's 2027-01-04 12:00\n"
  expect run_on("shifts archive towns", text, moala_and_apia)
    == CommandResult { exit_code: 1, stdout, stderr }
}

test "equal times are in order, and so is another storm's earlier one" with scenarios {
  text = """
    CYCLONE 202607 001 2027010400 90000 13150 21794 {gales} 90024 13190 21794 =
    CYCLONE 202607 002 2027010400 90000 13153 21794 90024 13193 21794 =
    CYCLONE 202608 001 2027010200 90000 13150 21794 {gales} 90024 13190 21794 =
    """

  stdout = """
    storm   town   adv  shift         arrival of 34 kt (UTC)
    202607  Moala  001  first         2027-01-04 15:37
    202607  Moala  002  1h48 earlier  2027-01-04 13:49
    202608  Moala  001  first         2027-01-02 15:37

    """

  expect run_on("shifts archive towns", text, moala_and_apia) == CommandResult { stdout }
}

test "a brush is no arrival, so the shifts and the rows follow from the other stays"
    with scenarios {
  text = """
    CYCLONE 202607 001 2027010400 90000 11000 21600 {gales} 90024 11000 21648 =
    CYCLONE 202607 002 2027010406 90000 11002 21612 90024 11002 21660 =
    CYCLONE 202607 003 2027010412 90000 11000 21624 90024 11000 21672 =
    """

  places = "{heading}Direct,0.1,164.5\nEdge,0.997,164.5\nSouth,-0.997,164.5\n"
  stdout = """
    storm   town    adv  shift      arrival of 34 kt (UTC)
    202607  Direct  001  first      2027-01-04 17:32
    202607  Direct  002  unchanged  2027-01-04 17:32
    202607  Direct  003  unchanged  2027-01-04 17:32
    202607  Edge    002  new        2027-01-04 19:30
    202607  Edge    003  dropped    none

    """

  expect run_on("shifts archive towns --lasting 60", text, places) == CommandResult { stdout }
}

test "the arrival is the first stay that counts, even after brushes" with scenarios {
  stdout = """
    storm   town  adv  shift    arrival of 34 kt (UTC)
    202607  Edge  001  first    2027-01-05 04:19
    202607  Edge  002  dropped  none

    """

  expect run_on("shifts archive towns --lasting 60", back_and_forth, on_the_edge)
    == CommandResult { stdout }
}

test "a stay at either end of a forecast counts, however short it is" with scenarios {
  text = """
    CYCLONE 202607 001 2027010400 90000 11000 21600 {gales} 90012 11000 21624 =
    CYCLONE 202607 002 2027010406 90000 11000 21612 90006 11000 21624 =
    """

  places = "{heading}Behind,0.1,159.05\nAhead,0.1,163.35\n"
  stdout = """
    storm   town    adv  shift      arrival of 34 kt (UTC)
    202607  Behind  001  first      already inside
    202607  Behind  002  ended      none
    202607  Ahead   001  first      2027-01-04 11:47
    202607  Ahead   002  unchanged  2027-01-04 11:47

    """

  expect run_on("shifts archive towns --lasting 1440", text, places) == CommandResult { stdout }
}

test "--lasting goes by --knots, and leaves the flags as they are" with scenarios {
  text = """
    CYCLONE 202607 001 2027010400
    90000 13170 21790 31120 32120 33120 34120 51040 52040 53040 54040 61020 62020 63020 64020
    90012 15170 21786 =
    CYCLONE 202607 002 2027010403
    90000 13171 21796
    90012 15171 21780 61045 =
    """

  stdout = """
    storm   town  adv   shift  arrival of 64 kt (UTC)
    202607  Reef  002!  new    2027-01-04 06:07

    """

  places = "{heading}Reef,-17.3,-179.5\n"
  expect run_on("shifts archive towns --knots 64 --lasting 120", text, places) == CommandResult {
    exit_code: 1,
    stdout,
    stderr: "cyclone: storm 202607 advisory 002, hour 12, NE: flagged: 64 kt reaches farther than 50 kt\n",
  }
}

test "a short stay that may go on makes the arrival unknown from its start" with scenarios {
  stdout = """
    storm   town  adv  shift    arrival of 34 kt (UTC)
    202607  Edge  002  unknown  unknown: possible from 2027-01-04 05:40

    """

  expect run_on("shifts archive towns --lasting 60", slashed_behind, on_the_edge)
    == CommandResult { stdout }
}

test "Suva's twelve minutes are the sample's only brush at 13, and none is at 12" with scenarios {
  command = each_command(asked => asked.takes_lasting)
  plain = run_on(command, season, sample_towns)
  expect plain.stdout.contains("Suva")
  expect run_on("{command} --lasting {each(1, 12)}", season, sample_towns) == plain
  expect run_on("{command} --lasting 13", season, sample_towns).stdout.lines()
    == plain.stdout.lines().filter(row => not row.contains("Suva"))
}
