// These tests call the real Python module.
import ./advisory { Distance, Latitude, Longitude, Point }
import ./helpers { stet_answer, winds_of }

// With few distances, many groups are unchanged, and the encoder omits them.
table Choice | distance: Distance {
  calm       | Distance.miles(0)
  near       | Distance.miles(45)
  farthest   | Distance.miles(999)
  slashed    | Distance.unknown
}

// What a generated point begins.
type Start = nothing | next_advisory | advisory_after_gap | next_storm
type Step { start: Start, latitude: Latitude, longitude: Longitude, winds: [Choice; 12] }
type Steps = List<Step> where it.size <= 40

fn season_of(steps: Steps) -> List<Advisory> {
  var season = List<Advisory>(), storm = 202601, number = 0
  for step in steps {
    winds = winds_of(step.winds.map(choice => choice.distance))
    point = Point { hour: 0, latitude: step.latitude, longitude: step.longitude, winds }
    if step.start is :nothing and not season.is_empty() {
      edit points = season[season.size - 1].points
      points.push(Point { ..point, hour: 12 * points.size })
      continue
    }

    number += if step.start is :advisory_after_gap { 2 } else { 1 }
    if step.start is :next_storm { storm += 1 }
    season.push(Advisory {
      storm,
      number,
      issued: Moment.epoch() + 6h * (number - 3),
      points: [point],
    })
  }

  season
}

// Returns all that an advisory says, without which of its groups were omitted.
fn meaning(forecast: Advisory) -> Text {
  points = forecast.points.map(
    point => (point.hour, point.latitude, point.longitude, point.winds.map(reach => reach.distance))
  )
  "{forecast.title()} {forecast.issued} {points}"
}

test "what Python encodes, both readers decode" (steps: Steps) {
  season = season_of(steps)
  text = OldReader.encode(season.reversed())
  decoded = stet_answer(text)
  expect decoded.advisories.map(meaning) == season.map(meaning)
  expect decoded == decode(text)
}

// With two storms and four numbers, advisories often follow, repeat or skip one another.
type FewStorms = Int where 1 <= it <= 2
type FewNumbers = Int where 1 <= it <= 4

table Group | text: Str {
  omitted   | ""
  calm      | "31000"
  given     | "31080"
  slashed   | "31///"
  damaged   | "31x"
}

test "the readers agree on repeated, missing and damaged advisories" (
  advisories: List<(FewStorms, FewNumbers, Group, Group)>,
) {
  var text = ""
  for (storm, number, first, second) in advisories {
    text.add("CYCLONE 20260{storm} 00{number} 2026090100\n")
    text.add("90000 11150 21400 {first.text} 90012 11150 21400 {second.text} =\n")
  }

  expect stet_answer(text) == decode(text)
}

table Piece       | text: Str {
  line_feed       | "\n"
  carriage_return | "\r"
  space           | " "
  stray           | "="
}

test "both readers count lines by any mix of line ends" (pieces: List<Piece>) {
  var text = "", lines = List<Int>()
  for piece in pieces {
    text.add(piece.text)
    if piece is :stray {
      var ends = copy text
      while ends.contains("\r\n") { ends = ends.replace("\r\n", "\n") }
      lines.push(1 + ends.count("\n") + ends.count("\r"))
    }
  }

  expect stet_answer(text).rejections.map(rejection => rejection.line) == lines
  expect decode(text).rejections.map(rejection => rejection.line) == lines
}

const sample: [u8] = embed "../sample/season.txt"

test "the readers agree on an archive with any bytes changed or removed" (
  changes: List<(u16, u8?)>,
) {
  var text = copy sample
  for (position, replacement) in changes {
    at = Int(position) % text.size
    if replacement is some(byte) { text[at] = byte } else { _ = text.remove(at) }
  }

  expect stet_answer(text) == decode(text)
}

test "the readers agree on every slip of one character, and every truncation" {
  good = """
    \u{feff}CYCLONE 202607 001 9998022820 90000 17900 21800 31090 64/// 90012 15153 21778 32140 =
    CYCLONE 202607 002 0001010100 90000 11000 20000 51000 52010=
    """

  for at in 0..good.size {
    expect stet_answer(good.bytes[..at]) == decode(good.bytes[..at])
    for byte in concat(["0123456789/=+-_ \t\r\n\x0b\x0c\0", [0x85, 0xa0, 0xb2]]) {
      var text = copy good.bytes
      text[at] = byte
      expect stet_answer(text) == decode(text)
    }
  }
}

// Returns the advisory as its own groups give it, with nothing restored.
fn as_sent(forecast: Advisory) -> Advisory {
  var sent = forecast
  for edit point in sent.points {
    for edit reach in point.winds {
      if not reach.is_given { reach.distance = :unknown }
    }
  }

  sent
}

// Puts an = before one byte of a sound archive, and then in that byte's place.
fn check_stray_end(sound: [u8], at: Int) {
  whole = stet_answer(sound).advisories.map(as_sent)
  for rest in [sound[at..], sound[at + 1..]] {
    text = concat([sound[..at], "=", rest])
    decoded = stet_answer(text)
    expect decoded.advisories.all(kept => whole.has(as_sent(kept)))
    expect decoded.advisories.size >= whole.size - 1
    expect decoded == decode(text)
  }
}

test "a stray = anywhere in the sample cuts no kept advisory, and costs at most one" {
  for at in 0..sample.size { check_stray_end(sample, at) }
}

test "nor does a stray = in a drawn season cut a kept advisory" (steps: Steps, places: [u16; 4]) {
  sound = OldReader.encode(season_of(steps)) + ['\n']
  for place in places { check_stray_end(sound, Int(place) % sound.size) }
}

test "an advisory goes on just if its next group is 4 or 5 digits or slashes, and not 90000" {
  coded = ["31080", "32///", "90012", "90001", "45678", "/////", "1080", "2///", "0000", "9000"]
  other = [
    "90000",
    "123",
    "///",
    "202607",
    "31////",
    "NNNN",
    "3x100",
    "+1234",
    "12.4",
    "12:4",
    "12\u{b2}",
    "=",
    "CYCLONE",
  ]
  for group in coded[..] + other[..] {
    for (before, after) in [("", ""), (" ", "="), ("\r\n\n", " 31080")] {
      text = "CYCLONE 202607 001 2027010400\n90000 13165 21792\n={before}{group}{after}"
      decoded = stet_answer(text)
      expect decoded.advisories.is_empty() == coded.has(group)
      expect decoded == decode(text)
    }
  }
}
