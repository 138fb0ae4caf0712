// The archive's file: what's decoded from it, and what's rejected.
import server/scenarios { CommandResult }
import ../main { run_on }
import ./fixtures { flagged_at, gales, labasa, missing, short }

const short_decoded = """
  storm   adv  time (UTC)        hour    lat     lon  34NE  34SE  34SW  34NW  50NE  50SE  50SW  50NW  64NE  64SE  64SW  64NW
  202607  001  2027-01-04 18:00     0  16.5S  179.2E   120   150     ?    80    40    50    30     0    *?    *?    *?    *?
  202607  001  2027-01-05 06:00    12  17.2S  178.9W   140  *150    *?   *80   *40   *50   *30    *0    *?    *?    *?    *?

  """

test "decode tells given, restored, calm and unknown distances apart" with scenarios {
  expect run_on("decode archive", short) == CommandResult { stdout: short_decoded }
}

test "decode sorts the advisories, restores across them and runs over the year's end"
    with scenarios {
  text = """
    CYCLONE 202607 002 2027123118
    90000 17152 21795 32070
    90012 11160 21790 33045 =
    CYCLONE 202607 001 2027123112
    90000 17150 21785 31120 32100 33/// 34000 51040 52030 53000 54000
    90012 17155 21800 31140 51/// =
    """

  stdout = """
    storm   adv  time (UTC)        hour    lat     lon  34NE  34SE  34SW  34NW  50NE  50SE  50SW  50NW  64NE  64SE  64SW  64NW
    202607  001  2027-12-31 12:00     0  15.0N  178.5W   120   100     ?     0    40    30     0     0    *?    *?    *?    *?
    202607  001  2028-01-01 00:00    12  15.5N  180.0W   140  *100    *?    *0     ?   *30    *0    *0    *?    *?    *?    *?
    202607  002  2027-12-31 18:00     0  15.2N  179.5W  *120    70    *?    *0   *40   *30    *0    *0    *?    *?    *?    *?
    202607  002  2028-01-01 06:00    12  16.0N  179.0E  *120   *70    45    *0   *40   *30    *0    *0    *?    *?    *?    *?

    """

  expect run_on("decode archive", text) == CommandResult { stdout }
}

test "repeated advisories are left out of decode's table, and nothing is restored from them"
    with scenarios {
  text = """
    CYCLONE 202607 001 2027010400 90000 13150 21794 {gales} =
    CYCLONE 202607 002 2027010406 90000 13155 21794 51070 =
    CYCLONE 202607 003 2027010412 90000 13160 21794 31040 61050 =
    CYCLONE 202607 002 2027010406 90000 13155 21794 =
    """

  stdout = """
    storm   adv   time (UTC)        hour    lat     lon  34NE  34SE  34SW  34NW  50NE  50SE  50SW  50NW  64NE  64SE  64SW  64NW
    202607  001   2027-01-04 00:00     0  15.0S  179.4E    60    60    60    60     0     0     0     0     0     0     0     0
    202607  003!  2027-01-04 12:00     0  16.0S  179.4E    40    *?    *?    *?    *?    *?    *?    *?    50    *?    *?    *?

    """

  stderr = """
    cyclone: line 2: rejected: another advisory has the same storm and number
    cyclone: line 4: rejected: another advisory has the same storm and number
    cyclone: storm 202607 advisory 002: missing
    cyclone: storm 202607 advisory 003, hour 0, NE: flagged: 64 kt reaches farther than 34 kt
    cyclone: storm 202607 advisory 002, hour 0, NE: flagged: 50 kt reaches farther than 34 kt

    """

  expect run_on("decode archive", text) == CommandResult { exit_code: 1, stdout, stderr }
}

test "a damaged advisory is reported, and the rest are still read" with scenarios {
  text = "CYCLONE 202607 002 20270\n{short}"
  expect run_on("decode archive", text) == CommandResult {
    exit_code: 1,
    stdout: short_decoded,
    stderr: "cyclone: line 1: rejected: the advisory has no closing =\n",
  }
}

test "both readers give a rejection's line, whatever the lines end in" with scenarios {
  text = """
    CYCLONE 202607 001 2027010400
    90000 13150 21794 31060 =
    CYCLONE 202607 002 2027010406
    90000 1316 21794 =

    """

  with_ends = text.replace("\n", each("\n", "\r\n", "\r\r\n", "\r"))
  expect run_on("compare archive", with_ends) == CommandResult {
    exit_code: 1,
    stdout: "The readers agree on every field of 1 advisory.\n",
    stderr: "cyclone: line 4: rejected: expected a latitude, as 1Gaaa\n",
  }
}

fn goes_on(line: Int) -> Text {
  "cyclone: line {line}: rejected: the advisory goes on after its =\n"
}

fn stray_text(line: Int) -> Text { "cyclone: line {line}: rejected: expected CYCLONE\n" }

test "a stray = doesn't turn an unknown distance into calm" with scenarios {
  text = """
    CYCLONE 202607 001 2027010400
    90000 13140 21794 {gales.replace("060", "000")}
    90024 13180 21794 =
    CYCLONE 202607 002 2027010406
    90000 13148 21794=32/// 33///
    90024 13188 21794 =
    CYCLONE 202607 003 2027010412
    90000 13152 21794
    90024 13192 21794 =

    """

  stdout = """
    storm   town    adv  shift    arrival of 34 kt (UTC)
    202607  Labasa  003  unknown  unknown: possible from 2027-01-04 12:00

    """

  stderr = goes_on(5) + stray_text(5) + missing("advisory 002")
  expect run_on("shifts archive towns", text, labasa)
    == CommandResult { exit_code: 1, stdout, stderr }
}

test "both readers reject a cut advisory, which is no repeat of a sound copy" with scenarios {
  text = """
    CYCLONE 202607 001 2027010400
    90000 13140 21794 {gales}
    90024 13180 21794 =
    CYCLONE 202607 002 2027010406
    90000 13148 21794
    =0024 13188 21794 =
    CYCLONE 202607 003 2027010412
    90000 13152 21794 = 31070
    90024 13192 21794 =
    CYCLONE 202607 003 2027010412
    90000 13152 21794
    90024 13192 21794 =

    """

  expect run_on("compare archive", text) == CommandResult {
    exit_code: 1,
    stdout: "The readers agree on every field of 2 advisories.\n",
    stderr: goes_on(6) + stray_text(6) + goes_on(8) + stray_text(8) + missing("advisory 002"),
  }
}

test "a cut advisory isn't flagged, and its warning has the line of the =" with scenarios {
  text = flagged_at(0).replace(" 90012", "\n=\n\n90012")
  expect run_on("compare archive", text) == CommandResult {
    exit_code: 1,
    stdout: "The readers agree on every field of 0 advisories.\n",
    stderr: goes_on(2) + stray_text(4),
  }
}

test "any other text after an = leaves the advisory kept" with scenarios {
  text = """
    CYCLONE 202607 001 2027010400
    90000 13140 21794 {gales}
    90024 13180 21794 =
    NNNN
    CYCLONE 202607 002 2027010406
    90000 13148 21794
    90024 13188 21794 ==
    CYCLONE 202607 003 2027010412
    90000 13152 21794
    90024 13192 21794 =
    123
    CYCLONE 202607 004 2027010418
    90000 13161 21794
    90024 13201 21794 =
    90000 13170 21794
    90024 13210 21794 =

    """

  stdout = """
    storm   town    adv  shift       arrival of 34 kt (UTC)
    202607  Labasa  001  first       2027-01-04 08:36
    202607  Labasa  002  1h12 later  2027-01-04 09:48
    202607  Labasa  003  3h36 later  2027-01-04 13:24
    202607  Labasa  004  arrived     already inside

    """

  stderr = [4, 7, 11, 15].map(stray_text).join("")
  expect run_on("shifts archive towns", text, labasa)
    == CommandResult { exit_code: 1, stdout, stderr }
}
