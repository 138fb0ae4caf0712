// `verify`, and its --summary.
import server/scenarios { CommandResult }
import ../main { run_on }
import ./fixtures { gales, heading, missing, on_the_line }

const past_tonga = """
  CYCLONE 202607 001 2027010400
  90000 13160 21770 31070 32070 33070 34070 51000 52000 53000 54000 61000 62000 63000 64000
  90012 13160 21790
  90036 15160 21770 =
  CYCLONE 202607 002 2027010412
  90000 13165 21795
  90024 15185 21775 =
  CYCLONE 202607 003 2027010500
  90000 15175 21785
  90012 15185 21765
  90036 15210 21750 =
  CYCLONE 202607 004 2027010512
  90000 15185 21765
  90024 15215 21750 =
  """

const six_towns = """
  name,latitude,longitude
  Labasa,-16.43,179.38
  Tubou,-18.24,-178.81
  Reef,-15.6,-177.2
  Shoal,-18.81,-175.9
  Nuku'alofa,-21.14,-175.2
  Port Vila,-17.73,168.32
  """

test "verify gives errors, misses and false alarms" with scenarios {
  stdout = """
    storm   town        adv  verdict        lead   predicted 34 kt (UTC)  actual (UTC)
    202607  Labasa      001  1h50 too late  5h41   2027-01-04 07:31       2027-01-04 05:41
    202607  Tubou       001  missed         19h42  none                   2027-01-04 19:42
    202607  Tubou       002  1h01 too late  7h42   2027-01-04 20:43       2027-01-04 19:42
    202607  Reef        001  false alarm    -      2027-01-05 03:59       none
    202607  Shoal       001  missed         33h07  none                   2027-01-05 09:07
    202607  Shoal       002  missed         21h07  none                   2027-01-05 09:07
    202607  Shoal       003  exact          9h07   2027-01-05 09:07       2027-01-05 09:07
    202607  Nuku'alofa  003  not covered    -      2027-01-06 02:42       none
    202607  Nuku'alofa  004  not covered    -      2027-01-06 00:37       none

    """

  expect run_on("verify archive towns", past_tonga, six_towns) == CommandResult { stdout }
}

test "a rejected advisory leaves a gap in the record, which doesn't hide a miss" with scenarios {
  text = """
    CYCLONE 202607 001 2027010400 90000 11000 21600 {gales} 90036 11000 21636 =
    CYCLONE 202607 002 2027010406 90000 11000 21606 90024 13030 21606 =
    CYCLONE 202607 003 2027010412 90000 11000 2161 =
    CYCLONE 202607 004 2027010418 90000 11000 21618 {gales} 90006 11000 21624 =
    CYCLONE 202607 005 2027010500 90000 11000 21624 =
    """

  stdout = """
    storm   town  adv  verdict  lead  predicted 34 kt (UTC)  actual (UTC)
    202607  Near  001  exact    3h04  2027-01-04 03:04       2027-01-04 03:04
    202607  Next  001  unknown  -     2027-01-04 21:04       unknown: 2027-01-04 06:01 to 2027-01-04 21:04
    202607  Next  002  missed   -     none                   unknown: 2027-01-04 06:01 to 2027-01-04 21:04
    202607  Next  004  exact    3h04  2027-01-04 21:04       2027-01-04 21:04
    202607  Far   001  unknown  -     none                   unknown: possible from 2027-01-04 06:01
    202607  Far   002  unknown  -     none                   unknown: possible from 2027-01-04 06:01

    """

  stderr = "cyclone: line 3: rejected: expected a longitude, as 2oooo\n{missing("advisory 003")}"
  places = "{heading}Near,0.1,161.3\nNext,0.1,163.1\nFar,40,100\n"
  expect run_on("verify archive towns", text, places)
    == CommandResult { exit_code: 1, stdout, stderr }
}

test "verify goes by --knots, and a slashed distance is unknown in the record" with scenarios {
  text = """
    CYCLONE 202607 001 2027010400
    90000 11000 21600 31090 32090 33090 34090 51040 52040 53040 54040 61000 62000 63000 64000
    90024 11000 21630 =
    CYCLONE 202607 002 2027010412
    90000 11000 21612 51///
    90012 11000 21624 51040 63050 =
    CYCLONE 202607 003 2027010500
    90000 11000 21624 51040 =
    """

  stdout = """
    storm   town   adv   verdict         lead   predicted 50 kt (UTC)                          actual (UTC)
    202607  North  001   unknown         -      2027-01-04 14:55                               unknown: 2027-01-04 00:01 to 2027-01-05 00:00
    202607  North  002!  unknown         -      unknown: 2027-01-04 12:00 to 2027-01-05 00:00  unknown: 2027-01-04 12:00 to 2027-01-05 00:00
    202607  South  001   3h44 too early  18h39  2027-01-04 14:55                               2027-01-04 18:39
    202607  South  002!  exact           6h39   2027-01-04 18:39                               2027-01-04 18:39

    """

  stderr =
    "cyclone: storm 202607 advisory 002, hour 12, SW: flagged: 64 kt reaches farther than 50 kt\n"
  places = "{heading}North,0.2,162.5\nSouth,-0.2,162.5\n"
  expect run_on("verify archive towns --knots 50", text, places)
    == CommandResult { exit_code: 1, stdout, stderr }
}

const one_storm_misdated = """
  CYCLONE 202607 001 2027010400 90000 11000 21600 {gales} 90024 11000 21624 =
  CYCLONE 202607 002 2027010412 90000 11000 21612 90012 11000 21624 =
  CYCLONE 202607 003 2026010500 90000 11000 21624 =
  CYCLONE 202608 001 2027020100 90000 11000 21600 {gales} 90024 11000 21648 =
  CYCLONE 202608 002 2027020112 90000 11000 21624 =

  """

const one_storm_warning = "cyclone: storm 202607 advisory 003: misdated: 2026-01-05 00:00 is before advisory 002's 2027-01-04 12:00\n"

test "a misdated advisory leaves its whole storm unjudged, and no other" with scenarios {
  stdout = """
    storm   town  adv  verdict   lead  predicted 34 kt (UTC)  actual (UTC)
    202607  Near  001  misdated  -     2027-01-04 15:04       unknown
    202607  Near  002  misdated  -     2027-01-04 15:04       unknown
    202607  Far   001  misdated  -     none                   unknown
    202607  Far   002  misdated  -     none                   unknown
    202607  Far   003  misdated  -     none                   unknown
    202608  Near  001  exact     7h32  2027-02-01 07:32       2027-02-01 07:32

    """

  places = "{heading}Near,0.1,162.5\nFar,40,100\n"
  expect run_on("verify archive towns", one_storm_misdated, places)
    == CommandResult { exit_code: 1, stdout, stderr: one_storm_warning }
}

test "the record follows a storm for 24 hours between advisories, but not for 25" with scenarios {
  text = """
    CYCLONE 202607 001 2027010400 90000 11000 21600 {gales} 90006 11000 21618 =
    CYCLONE 202607 002 2027010500 90000 11000 21630 =
    CYCLONE 202608 001 2027020100 90000 11000 21600 {gales} 90006 11000 21618 =
    CYCLONE 202608 002 2027020201 90000 11000 21630 =
    """

  stdout = """
    storm   town  adv  verdict         lead   predicted 34 kt (UTC)  actual (UTC)
    202607  Near  001  7h01 too early  12h03  2027-01-04 05:02       2027-01-04 12:03
    202608  Near  001  unknown         -      2027-02-01 05:02       unknown: 2027-02-01 00:01 to 2027-02-02 01:00
    202608  Next  001  unknown         -      none                   unknown: 2027-02-01 00:01 to 2027-02-02 01:00

    """

  places = "{heading}Near,0.1,162.5\nNext,0.1,163.5\n"
  expect run_on("verify archive towns", text, places) == CommandResult { stdout }
}

test "advisories may share a time, and the winds may come twice" with scenarios {
  text = """
    CYCLONE 202607 001 2027010400 90000 11000 21600 {gales} 90012 11000 21624 =
    CYCLONE 202607 002 2027010406 90000 11000 21606 90012 11000 21630 =
    CYCLONE 202607 003 2027010406 90000 11000 21612 90012 11000 21642 =
    CYCLONE 202607 004 2027010418 90000 11000 21642 90012 11000 21618 =
    CYCLONE 202607 005 2027010506 90000 11000 21624 =
    """

  stdout = """
    storm   town  adv  verdict         lead  predicted 34 kt (UTC)  actual (UTC)
    202607  Near  001  0h18 too late   7h14  2027-01-04 07:32       2027-01-04 07:14
    202607  Near  002  3h18 too late   1h14  2027-01-04 10:32       2027-01-04 07:14
    202607  Near  003  exact           1h14  2027-01-04 07:14       2027-01-04 07:14
    202607  Near  004  1h11 too early  4h43  2027-01-04 21:32       2027-01-04 22:43

    """

  places = "{heading}Near,0.1,162.5\n"
  expect run_on("verify archive towns", text, places) == CommandResult { stdout }
}

test "a forecast can be wrong at once, if a later advisory shares its time" with scenarios {
  text = """
    CYCLONE 202601 001 2027010100 90000 11000 21750 31100 32100 33000 34000 =
    CYCLONE 202601 002 2027010100 90000 11000 21750 90020 17000 21750 =
    CYCLONE 202601 003 2027010100 90000 11000 21750 31/// =
    CYCLONE 202601 004 2027010100 90000 11000 21800 =
    """

  stdout = """
    storm   town  adv  verdict        lead  predicted 34 kt (UTC)                    actual (UTC)
    202601  Line  001  missed         0h00  none                                     2027-01-01 00:00
    202601  Line  002  6h41 too late  0h00  2027-01-01 06:41                         2027-01-01 00:00
    202601  Line  003  unknown        0h00  unknown: possible from 2027-01-01 00:00  2027-01-01 00:00

    """

  expect run_on("verify archive towns", text, on_the_line) == CommandResult { stdout }
}

test "the summary has a row for every town, and one for all" with scenarios {
  stdout = """
    town        timed  mean error  missed  false alarms  unjudged
    Labasa      1      1h50        0       0             0
    Tubou       1      1h01        1       0             0
    Reef        0      -           0       1             0
    Shoal       1      0h00        2       0             0
    Nuku'alofa  0      -           0       0             2
    Port Vila   0      -           0       0             0
    all towns   3      0h57        3       1             2

    """

  expect run_on("verify archive towns --summary", past_tonga, six_towns) == CommandResult { stdout }
}

test "the summary adds up all the storms, and rounds a half up" with scenarios {
  text = one_storm_misdated + """
    CYCLONE 202609 001 2027030100 90000 11000 21600 {gales} 90012 11000 21630 =
    CYCLONE 202609 002 2027030112 90000 11000 21628 =
    """

  stdout = """
    town       timed  mean error  missed  false alarms  unjudged
    Near       2      0h13        0       0             2
    Far        0      -           0       0             3
    all towns  2      0h13        0       0             5

    """

  places = "{heading}Near,0.1,162.5\nFar,40,100\n"
  expect run_on("verify archive towns --summary", text, places)
    == CommandResult { exit_code: 1, stdout, stderr: one_storm_warning }
}

test "towns that share a name each have their own verdicts" with scenarios {
  text = """
    CYCLONE 202607 001 2027010400 90000 11000 21600 {gales} 90024 11000 21648 =
    CYCLONE 202607 002 2027010412 90000 11000 21630 =
    """

  stdout = """
    town       timed  mean error  missed  false alarms  unjudged
    Twin       1      1h30        0       0             0
    Twin       0      -           0       0             0
    all towns  1      1h30        0       0             0

    """

  places = "{heading}Twin,0.1,162.5\nTwin,10,10\n"
  expect run_on("verify archive towns --summary", text, places) == CommandResult { stdout }
}

test "an empty archive is still summed up, and towns that share a name stay apart" with scenarios {
  stdout = """
    town       timed  mean error  missed  false alarms  unjudged
    Twin       0      -           0       0             0
    Twin       0      -           0       0             0
    all towns  0      -           0       0             0

    """

  places = "{heading}Twin,0,0\nTwin,1,1\n"
  expect run_on("verify archive towns --summary", "", places) == CommandResult { stdout }
}
