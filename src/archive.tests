// Writes an advisory with a point for each item of `winds`, 12 hours apart.
fn coded(storm_and_number: Str, winds: [Str]) -> Text {
  var text = "CYCLONE {storm_and_number} 2026090100"
  for at, groups in winds { text.add(" 90{(12 * at).zero_pad(3)} 11150 21400 {groups}") }
  "{text} =\n"
}

// Returns the reach of 34 knots to the northeast, at each point of each advisory.
fn distances(text: Str) -> List<List<Distance>> {
  decode(text).advisories.map(found => found.points.map(point => point.winds[0].distance))
}

test "an omitted group repeats the point before, even if that was unknown" {
  expect distances(coded("202601 001", ["", "31080", "", "31///", "", "31000", ""]))
    == [[:unknown, :miles(80), :miles(80), :unknown, :unknown, :miles(0), :miles(0)]]
}

test "hour 0 repeats the previous advisory's hour 0, whatever the order of the file" {
  text =
    coded("202601 003", [""]) + coded("202601 001", ["31080", "31090"]) + coded("202601 002", [""])
  expect distances(text) == [[:miles(80), :miles(90)], [:miles(80)], [:miles(80)]]
}

test "nothing is carried across a gap or from another storm" {
  text = coded("202601 001", ["31000"]) + coded(each("202601 003", "202602 002"), [""])
  expect distances(text) == [[:miles(0)], [:unknown]]
}

test "nothing is carried across a damaged advisory" {
  text = coded("202601 001", ["31000"]) + coded("202601 002", ["31x"]) + coded("202601 003", [""])
  expect distances(text) == [[:miles(0)], [:unknown]]
  expect decode(text).rejections == [Rejection { line: 2, problem: :bad_wind }]
}

test "neither copy of a repeated advisory is trusted" {
  text = coded("202601 001", ["31000"]) + coded("202601 002", [""]) + coded("202601 001", ["31///"])
  expect distances(text) == [[:unknown]]
  expect decode(text).rejections
    == [1, 3].map(line => Rejection { line, problem: :repeated_advisory })
}

test "every copy is rejected, in order among the other rejections" {
  again = coded("202601 002", ["31000"])
  decoded = decode("{again}stray\n{again}{coded("202602 002", [""])}{again}")
  expect decoded.advisories.map(kept => kept.storm) == [202602]
  expect decoded.rejections.map(each => (each.line, each.problem))
    == [(1, :repeated_advisory), (2, :no_start), (3, :repeated_advisory), (5, :repeated_advisory)]
}
