import ./advisory { Distance, Point }
import ./helpers { forecast_of, winds_of }

// Returns each spell's exposure, with its first and last minutes.
fn timeline(
  points: Str,
  place: (F64, F64),
  strength: Strength = :gale,
) -> List<(Exposure, Int, Int)> {
  town = Town { name: "A", latitude: place.0, longitude: place.1 }
  spells(forecast_of(points), town, strength)
    .map(spell => (spell.exposure, spell.first.seconds() / 60, spell.last.seconds() / 60))
}

// This storm follows the equator from 175E to 175W, at 30.02 knots, and is on the line at
// minute 600.
const crossing = "90000 11000 21750 31100 32100 33040 34040 90020 17000 21750"

test "lopsided winds arrive 100 miles ahead of the center, and end 40 behind" {
  expect timeline(crossing, (0.0, each(180.0, -180.0)))
    == [(:outside, 0, 400), (:inside, 401, 679), (:outside, 680, 1200)]
}

test "a town on the long way around is never reached" {
  expect timeline(crossing, (0.0, each(170.0, 0.0, -170.0))) == [(:outside, 0, 1200)]
}

test "a slashed quarter is unknown while the town is in it" {
  expect timeline(crossing.replace("34040", "34///"), (0.01, 180.0))
    == [(:outside, 0, 400), (:inside, 401, 600), (:unknown, 601, 1200)]
}

test "a distance that was never given is unknown" {
  expect timeline(crossing, (0.0, 180.0), :storm) == [(:unknown, 0, 1200)]
}

test "a town inside a stronger wind is inside the weaker one" {
  expect timeline("90000 11000 20000 {each("31///", "31010")} 61060", (0.5, 0.5))
    == [(:inside, 0, 0)]
}

test "a storm with no wind doesn't reach even its center" {
  expect timeline("90000 11000 20000 31000 32000 33000 34000", (0.0, 0.0)) == [(:outside, 0, 0)]
}

// Generated storms wander within three degrees of a place where the arithmetic is awkward, or else
// leap about the whole globe with winds that reach up to 975 miles. `tenths` is the size of a nudge
// to the north and to the east.
table Basin | latitude: Int | longitude: Int | tenths: (Int, Int) | miles: Int {
  date_line | -170          | 1800           | (1, 1)             | 10
  equator   | 0             | 0              | (1, 1)             | 10
  pole      | 870           | -900           | (1, 1)             | 10
  globe     | 0             | 1800           | (30, 60)           | 39
}

type Nudge = Int where -30 <= it <= 30
type Hours = Int where 1 <= it <= 12
type Units = Int where -2 <= it <= 25  // Of the basin's miles, or unknown if it's negative.
type Step { hours: Hours, north: Nudge, east: Nudge, winds: [Units; 12] }
type Case { basin: Basin, steps: [Step; 3], north: Nudge, east: Nudge, strength: Strength }

fn Basin.latitude_at(self, north: Nudge) -> Int { @latitude + north * @tenths.0 }

fn Basin.longitude_at(self, east: Nudge) -> Int {
  (@longitude + east * @tenths.1 + 1800).floor_mod(3600) - 1800
}

fn Case.town(self) -> Town {
  Town {
    name: "A",
    latitude: F64(@basin.latitude_at(@north)) / 10.0,
    longitude: F64(@basin.longitude_at(@east)) / 10.0,
  }
}

fn Case.forecast(self) -> Advisory {
  var points = List<Point>(), hour = 0
  for step in @steps {
    winds = winds_of(step.winds.map(units => if units < 0 {
      Distance.unknown
    } else {
      :miles(@basin.miles * units)
    }))

    points.push(Point {
      hour,
      latitude: @basin.latitude_at(step.north),
      longitude: @basin.longitude_at(step.east),
      winds,
    })

    hour += step.hours
  }

  Advisory { storm: 1, number: 1, issued: Moment.epoch(), points }
}

fn Case.each_minute(self) -> List<Exposure> {
  var minutes = List<Exposure>()
  for spell in spells(@forecast(), @town(), @strength) {
    expect spell.first == Moment.epoch() + 1m * minutes.size
    minutes.grow_to(spell.last.seconds() / 60 + 1, spell.exposure)
  }

  minutes
}

test "skipping steady minutes changes nothing" (case: Case) {
  var expected = List<Exposure>()
  for leg in track.legs(case.forecast()) {
    for minute in 0..leg.minutes {
      expected.push(
        exposure_at(leg, minute, globe.offset_of(case.town(), leg.center(minute)), case.strength)
      )
    }
  }

  expect case.each_minute() == expected
}

// Returns the miles between two places by the haversine formula. Its arguments are in degrees.
fn haversine(from: (F64, F64), to: (F64, F64)) -> F64 {
  north = ((to.0 - from.0) / 2.0).to_radians().sin()
  east = ((to.1 - from.1) / 2.0).to_radians().sin()
  6880.13
    * (north * north + from.0.to_radians().cos() * to.0.to_radians().cos() * east * east).sqrt()
      .asin()
}

// A model that shares no arithmetic with the code. It's none where rounding could decide the
// answer.
fn model(points: [Point], town: (F64, F64), strength: Strength, minute: Int) -> Exposure? {
  a = try points.last_where(point => point.hour * 60 <= minute)
  b = try points.first_where(point => point.hour * 60 >= minute)
  part = if a.hour == b.hour {
    0.0
  } else {
    F64(minute - a.hour * 60) / F64((b.hour - a.hour) * 60)
  }

  // A tie goes to the first, which is eastward.
  turn = try [3600, 0, -3600].min_by(each => (b.longitude + each - a.longitude).abs())
  latitude = (F64(a.latitude) * (1.0 - part) + F64(b.latitude) * part) / 10.0
  longitude = (F64(a.longitude) * (1.0 - part) + F64(b.longitude + turn) * part) / 10.0
  miles = haversine((latitude, longitude), town)

  // The town is to the north if a small step north gets closer to it than a step south.
  north =
    haversine((latitude - 0.01, longitude), town) - haversine((latitude + 0.01, longitude), town)
  east = haversine((latitude, longitude - 1.0), town) - haversine((latitude, longitude + 1.0), town)
  if min(north.abs(), east.abs()) < 0.001 { return none }

  quarter = if east > 0.0 {
    if north > 0.0 { 0 } else { 1 }
  } else if north > 0.0 {
    3
  } else {
    2
  }

  var answer = Exposure.outside
  for wind in Int(strength)..3 {
    if a.winds[4 * wind + quarter].distance is :miles(start)
        and b.winds[4 * wind + quarter].distance is :miles(end) {
      reach = F64(start) * (1.0 - part) + F64(end) * part
      if (miles - reach).abs() < 0.001 { return none }
      if miles < reach { return :inside }
    } else if wind == Int(strength) {
      answer = :unknown
    }
  }

  answer
}

test "each minute agrees with an independent model" (case: Case) {
  points = case.forecast().points
  town = case.town()
  for minute, found in case.each_minute() {
    if model(points, (town.latitude, town.longitude), case.strength, minute) is some(expected) {
      expect (minute, found) == (minute, expected)
    }
  }
}
