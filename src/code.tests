const sample = """
  CYCLONE 202607 012 2027010406
  90000 13165 21792 31120 32150 33/// 34080 51040 52050 53030 54000
  90012 15172 21789 31140 =
  """

fn read_first(text: Str) -> Advisory { messages(text)[0].read() }

test "the example in FORMAT.md" {
  found = read_first(sample)
  expect (found.storm, found.number) == (202607, 12)
  expect found.issued == time.parse("2027-01-04T06:00:00Z")
  expect found.points.map(point => (point.hour, point.latitude, point.longitude))
    == [(0, -165, 1792), (12, -172, -1789)]

  start = found.points[0]
  expect start.reach(:gale, :southeast) == Reach { distance: :miles(150), is_given: true }
  expect start.reach(:gale, :southwest) == Reach { distance: :unknown, is_given: true }
  expect start.reach(:storm, :northwest) == Reach { distance: :miles(0), is_given: true }
  expect start.reach(:hurricane, :northeast) == Reach { distance: :unknown, is_given: false }
}

test "the northern half of the globe, to its edges" {
  (groups, longitude) = each(("11900 21800", 1800), ("17900 21800", -1800))
  start = read_first(sample.replace("13165 21792", groups)).points[0]
  expect start.latitude == 900 and start.longitude == longitude
}

test "the first and last hours that the code can hold" {
  (stamp, issued) =
    each(("0001010100", "0001-01-01T00:00:00Z"), ("9998123123", "9998-12-31T23:00:00Z"))
  expect read_first(sample.replace("2027010406", stamp)).issued == time.parse(issued)
}

test "each kind of damage is rejected with its line" {
  (good, bad, line, problem) = each(
    ("CYCLONE", "CYCLOPS", 1, Problem.no_start),
    ("=", "", 1, Problem.no_end),
    ("202607", "20267", 1, Problem.bad_storm),
    (" 012", " 000", 1, Problem.bad_number),
    ("2027010406", "2027022906", 1, Problem.bad_time),
    ("2027010406", "2027010424", 1, Problem.bad_time),
    ("2027010406", "0000123123", 1, Problem.bad_time),
    ("2027010406", "9999010100", 1, Problem.bad_time),
    ("2027010406", "9999123123", 1, Problem.bad_time),
    ("90000", "=", 2, Problem.bad_hour),
    ("90000", "90006", 2, Problem.hour_out_of_order),
    ("90012", "90000", 3, Problem.hour_out_of_order),
    ("13165", "13901", 2, Problem.bad_latitude),
    ("13165", "12165", 2, Problem.bad_latitude),
    ("13165", "13///", 2, Problem.bad_latitude),
    ("21789", "21801", 3, Problem.bad_longitude),
    ("31140", "311/0", 3, Problem.bad_wind),
    ("31140", "35140", 3, Problem.bad_wind),
    ("34080", "33080", 2, Problem.repeated_wind),
  )

  expect read_first(sample.replace(good, bad)) fails Rejection { line, problem }
}

test "a message ends at its = or at the next CYCLONE" {
  found = messages("\u{feff}CYCLONE 1=stray\r\n\r\nCYCLONE\t2\nCYCLONE 3 =\n")
  expect found.map(message => (message.line(), message.groups.size))
    == [(1, 3), (1, 1), (3, 2), (4, 3)]
  expect found[0].groups[0].text == "CYCLONE"
}

expect messages(" \n").is_empty()
