// `winds`, with and without --lasting.
import server/scenarios { CommandResult }
import ../main { run_on }
import ./fixtures {
  along_the_equator, back_and_forth, four_towns, gales, heading, on_the_edge, season, season_flag,
  slashed_behind,
}

test "winds lists the spells that are inside or unknown" with scenarios {
  stdout = """
    storm   town        adv   34 kt    from (UTC)        through
    202607  Nuku'alofa  001   inside   2027-01-05 19:19  2027-01-06 00:00 (forecast ends)
    202607  Nuku'alofa  002   inside   2027-01-05 16:24  2027-01-06 06:00 (forecast ends)
    202607  Nuku'alofa  003!  inside   2027-01-05 18:43  2027-01-06 00:00
    202607  Nuku'alofa  003!  inside   2027-01-06 00:43  2027-01-06 09:01
    202607  Nuku'alofa  004   unknown  2027-01-05 06:01  2027-01-05 22:21

    """

  expect run_on("winds archive towns", season)
    == CommandResult { exit_code: 1, stdout, stderr: season_flag }
  expect run_on("winds archive towns --knots 64", season).stdout.lines() == [
    "storm   town        adv  64 kt   from (UTC)        through",
    "202607  Nuku'alofa  002  inside  2027-01-06 02:02  2027-01-06 02:24",
  ]
}

test "winds follows a storm west over the date line, with a slashed quarter" with scenarios {
  text = """
    CYCLONE 202607 001 2027010400
    90000 15170 21780 31120 32120 33120 34120 51030 52/// 53060 54050 61000 62000 63000 64000
    90024 13170 21780 =
    """

  stdout = """
    storm   town   adv  50 kt    from (UTC)        through
    202607  North  001  inside   2027-01-04 07:44  2027-01-04 15:06
    202607  South  001  inside   2027-01-04 05:15  2027-01-04 11:13
    202607  South  001  unknown  2027-01-04 11:14  2027-01-05 00:00 (forecast ends)
    202607  Far    001  unknown  2027-01-04 00:00  2027-01-04 08:49

    """

  places = "{heading}North,-16.7,179.9\nSouth,-17.3,-179.87\nFar,-17.2,0.53\n"
  expect run_on("winds archive towns --knots 50", text, places) == CommandResult { stdout }
}

test "a track across half the globe goes east" with scenarios {
  text = """
    CYCLONE 202607 001 2027010400 90000 11000 20900 {gales} 90180 17000 20900 =
    """

  stdout = """
    storm   town  adv  34 kt   from (UTC)        through
    202607  East  001  inside  2027-01-07 16:33  2027-01-07 18:27

    """

  places = "{heading}East,0.3,179.5\nWest,0.3,0.5\n"
  expect run_on("winds archive towns", text, places) == CommandResult { stdout }
}

test "winds keeps a stay that lasts just long enough, and leaves out a shorter one" with scenarios {
  stdout = """
    storm   town    adv  34 kt   from (UTC)        through
    202607  Direct  001  inside  2027-01-04 07:32  2027-01-04 17:28
    202607  Edge    001  inside  2027-01-04 11:30  2027-01-04 12:30

    """

  expect run_on("winds archive towns --lasting 61", along_the_equator, four_towns)
    == CommandResult { stdout }
}

test "winds never adds separate stays together" with scenarios {
  stdout = """
    storm   town  adv  34 kt   from (UTC)        through
    202607  Edge  001  inside  2027-01-05 04:19  2027-01-05 12:00 (forecast ends)

    """

  expect run_on("winds archive towns --lasting 60", back_and_forth, on_the_edge)
    == CommandResult { stdout }
}

test "winds keeps a short stay that may go on through unknown minutes" with scenarios {
  stdout = """
    storm   town  adv  34 kt    from (UTC)        through
    202607  Edge  002  inside   2027-01-04 05:40  2027-01-04 06:00
    202607  Edge  002  unknown  2027-01-04 06:01  2027-01-04 12:00 (forecast ends)

    """

  expect run_on("winds archive towns --lasting 1440", slashed_behind, on_the_edge)
    == CommandResult { stdout }
}
