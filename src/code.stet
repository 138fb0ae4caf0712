// Reads the digit groups that FORMAT.md describes, one advisory at a time.
import time
import ./advisory {
  Advisory, Distance, Hour, Issued, Latitude, Longitude, Miles, Number, Point, Quarter, Reach,
  Storm, Strength, Winds,
}

pub table Problem   | message: Str {
  no_start          | "expected CYCLONE"
  no_end            | "the advisory has no closing ="
  early_end         | "the advisory goes on after its ="
  bad_storm         | "expected a storm, as yyyyss"
  bad_number        | "expected an advisory number, from 001 to 999"
  bad_time          | "expected a time, as yyyymmddhh"
  bad_hour          | "expected a forecast hour, as 90hhh"
  hour_out_of_order | "forecast hours have to start at 000 and rise"
  bad_latitude      | "expected a latitude, as 1Gaaa"
  bad_longitude     | "expected a longitude, as 2oooo"
  bad_wind          | "expected a wind group, as WQddd or WQ///"
  repeated_wind     | "a wind group is given twice in one point"
  repeated_advisory | "another advisory has the same storm and number"
}

pub data Rejection { line: Int, problem: Problem }

type Group { line: Int, text: [u8] }

// The groups of one advisory, or of a run of stray text, and the group that comes after them.
pub type Message { groups: List<Group>, next_group: [u8]? } where groups.size > 0

pub fn Message.line(self) -> Int { @groups[0].line }

const blank = ascii_set(" \t\r\n")
const group_end = ascii_set(" \t\r\n=")

pub fn messages(archive: [u8]) -> List<Message> {
  var found = List<Message>(), groups = List<Group>(), line = 1
  var pending_returns = 0  // Each ends a line, unless a line feed comes right after them.
  var rest = archive.strip_prefix("\u{feff}") else archive
  while rest.first() is some(byte) {
    size = if group_end.has(byte) { 1 } else { rest.find_in(group_end) else rest.size }
    text = rest[..size]
    rest = rest[size..]
    if byte == '\r' {
      pending_returns += 1
    } else {
      line += if byte == '\n' { 1 } else { pending_returns }
      pending_returns = 0
    }

    if not blank.has(byte) {
      if groups.last() is some(last) and (text == "CYCLONE" or last.text == "=") {
        found.push(Message { groups: replace(edit groups, []), next_group: text })
      }

      groups.push(Group { line, text })
    }
  }

  if not groups.is_empty() { found.push(Message { groups, next_group: none }) }
  found
}

// An omitted distance is unknown in the result, until it's restored.
pub fn Message.read(self) -> Advisory {
  // The hours start at 0 and rise, so the legs cover the forecast from the time that it was issued.
  claim if succeeds {
    result.points[0].hour == 0
      and every at in 1..result.points.size { result.points[at - 1].hour < result.points[at].hour }
  }

  // Groups that were cut off are never taken as unchanged.
  claim if succeeds { @groups[@groups.size - 1].text == "=" }

  end = @groups[@groups.size - 1]
  if @groups[0].text != "CYCLONE" { fail Rejection { line: @line(), problem: :no_start } }
  if end.text != "=" { fail Rejection { line: @line(), problem: :no_end } }

  var reader = Reader { rest: @groups[1..], line: @line() }
  storm = read_storm(reader.next()) else fail reader.rejection(:bad_storm)
  number = read_number(reader.next()) else fail reader.rejection(:bad_number)
  issued = read_time(reader.next()) else fail reader.rejection(:bad_time)
  var points: List<Point> = [reader.point(none)]
  while reader.peek() != "=" { points.push(reader.point(points.last()?.hour)) }
  if @next_group is some(next) and could_go_on_with(next) {
    fail Rejection { line: end.line, problem: :early_end }
  }

  Advisory { storm, number, issued, points }
}

// A point's groups have five characters, or four if a stray = took the first one's place. 90000
// can only begin another advisory's points.
fn could_go_on_with(group: [u8]) -> Bool {
  4 <= group.size <= 5 and group.all(byte => byte is '0'..='9' | '/') and group != "90000"
}

// `rest` ends with "=", which no field accepts, so reading stops before the groups run out.
type Reader { rest: [Group], line: Int }

fn Reader.peek(self) -> [u8] { @rest[0].text }

fn Reader.next(edit self) -> [u8] {
  group = @rest[0]
  @line = group.line
  @rest = @rest[1..]
  group.text
}

// Blames the group that was read last.
fn Reader.rejection(self, problem: Problem) -> Rejection { Rejection { line: @line, problem } }

fn Reader.point(edit self, last_hour: Hour?) -> Point {
  hour = read_hour(@next()) else fail @rejection(:bad_hour)
  is_in_order = if last_hour is some(last) { hour > last } else { hour == 0 }
  if not is_in_order { fail @rejection(:hour_out_of_order) }

  (globe, latitude) = read_latitude(@next()) else fail @rejection(:bad_latitude)
  longitude = read_longitude(@next(), globe) else fail @rejection(:bad_longitude)

  var winds = advisory.all_omitted
  while @peek() != "=" and not @peek().starts_with("9") {
    (slot, distance) = read_wind(@next()) else fail @rejection(:bad_wind)
    if winds[slot].is_given { fail @rejection(:repeated_wind) }
    winds[slot] = Reach { distance, is_given: true }
  }

  Point { hour, latitude, longitude, winds }
}

table GlobePart | digit: u8 | north: Int | east: Int {
  northeast     | '1'       | 1          | 1
  southeast     | '3'       | -1         | 1
  southwest     | '5'       | -1         | -1
  northwest     | '7'       | 1          | -1
}

fn digits(text: [u8], count: Int) -> Int? {
  if text.size == count { text.parse_digits(10) } else { none }
}

fn read_storm(group: [u8]) -> Storm? { Storm.of(try digits(group, 6)) }
fn read_number(group: [u8]) -> Number? { Number.of(try digits(group, 3)) }
fn read_hour(group: [u8]) -> Hour? { Hour.of(try digits(try group.strip_prefix("90"), 3)) }

fn read_time(group: [u8]) -> Issued? {
  stamp = try digits(group, 10)
  date = try time.Date.of(stamp / 1_000_000, stamp / 10_000 % 100, stamp / 100 % 100)
  Issued.of(date.at(try time.TimeOfDay.of(stamp % 100, 0, 0)))
}

fn read_latitude(group: [u8]) -> (GlobePart, Latitude)? {
  ['1', digit, ..] = group else return none
  globe = try GlobePart.all.first_where(part => part.digit == digit)
  tenths = try digits(group[2..], 3)
  (globe, try Latitude.of(globe.north * tenths))
}

fn read_longitude(group: [u8], globe: GlobePart) -> Longitude? {
  tenths = try digits(try group.strip_prefix("2"), 4)
  Longitude.of(globe.east * tenths)
}

// Returns the group's slot in a point's winds, and its distance.
fn read_wind(group: [u8]) -> (Int, Distance)? {
  [strength_digit, quarter_digit, ..] = group else return none
  strength = try Strength.all.first_where(each => each.digit == strength_digit)
  quarter = try Quarter.all.first_where(each => each.digit == quarter_digit)
  (advisory.slot(strength, quarter), try read_distance(group[2..]))
}

fn read_distance(text: [u8]) -> Distance? {
  claim (result is some(:unknown)) == (text == "///")

  if text == "///" { return :unknown }
  :miles(try Miles.of(try digits(text, 3)))
}
