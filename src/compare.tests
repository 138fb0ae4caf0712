import ./helpers { stet_answer }

const sample: [u8] = embed "../sample/season.txt"

// Returns what's reported when Python's answer is the right one with this change.
fn reported(change: fn(edit Answer)) -> List<Text> {
  var python = stet_answer(sample)
  change(edit python)
  differences(stet_answer(sample), python).map(each => "{each.field}: {each.stet}, {each.python}")
}

fn reported_in_point(change: fn(edit Point)) -> List<Text> {
  reported((edit python) => change(edit python.advisories[0].points[4]))
}

test "each field of a point is compared" {
  expect reported_in_point((edit point) => point.hour = 48).is_empty()
  expect reported_in_point((edit point) => point.hour = 49) == ["hour: 48, 49"]
  expect reported_in_point((edit point) => point.latitude = -5) == ["lat: 20.5S, 0.5S"]
  expect reported_in_point((edit point) => point.longitude = 1765) == ["lon: 176.5W, 176.5E"]
  expect reported_in_point((edit point) => point.winds[11].distance = :unknown) == ["64NW: *15, *?"]
  expect reported_in_point((edit point) => point.winds[0].is_given = true) == ["34NE: *110, 110"]
}

test "an advisory's time and length are compared" {
  expect reported((edit python) => python.advisories[1].points.truncate(4)) == ["points: 5, 4"]
  expect reported((edit python) => python.advisories[0].issued += 1h)
    == ["time: 2027-01-04T00:00:00.000Z, 2027-01-04T01:00:00.000Z"]
}

test "what only one reader has is reported" {
  expect reported((edit python) => python.advisories[3].number = 9)
    == ["advisory: read, absent", "advisory: absent, read"]
  expect reported((edit python) => python.rejections.push(Rejection { line: 1, problem: :no_end }))
    == ["rejection: absent, no_end"]
  expect differences(stet_answer("x"), stet_answer(""))
    == [Difference { place: "line 1", field: "rejection", stet: "no_start", python: "absent" }]
  expect reported((edit python) => python.advisories.reverse())
    == ["entries: in order, repeated or reordered"]
}

test "one difference doesn't hide a repeated or reordered entry" {
  expect reported((edit python) => {
    python.advisories[3].points[0].latitude = 0
    python.advisories.insert(0, Advisory { ..python.advisories[0], issued: Moment.epoch() })
  }) == ["lat: 15.9S, 0.0N", "entries: in order, repeated or reordered"]

  // Both rejections on line 1 are alike, and Python has only one of them.
  expect differences(stet_answer("x = x =\nx"), stet_answer("x ="))
      .map(each => "{each.place}: {each.field}")
    == ["line 2: rejection", "archive: entries"]
}
