import ./advisory { Latitude, Longitude, Point }
import ./towns { DegreesEast, DegreesNorth }

fn offset(latitude: DegreesNorth, longitude: DegreesEast, center: (Int, Int)) -> Offset {
  offset_of(
    Town { name: "A", latitude, longitude },
    Center { latitude: center.0 * track.degree, longitude: center.1 * track.degree },
  )
}

// A degree of a great circle is 60.04 miles, and a degree of longitude at 60N is half that.
expect offset(11.0, 20.0, (10, 20)).miles.to_fixed(2) == "60.04"
expect offset(60.0, 21.0, (60, 20)).miles.to_fixed(2) == "30.02"
expect offset(0.0, -179.0, (0, 179)).miles.to_fixed(2) == "120.08"
expect offset(89.0, 180.0, (89, 0)).miles.to_fixed(2) == "120.08"
expect offset(0.0, 180.0, (0, 0)).miles.to_fixed(0) == "10807"

test "a town's quarter goes by its bearing, and a line belongs to both sides" {
  (latitude, longitude, labels) = each(
    (-15.0, -179.0, "NE"),
    (-17.0, -179.0, "SE"),
    (-17.0, 179.0, "SW"),
    (-15.0, 179.0, "NW"),
    (-15.0, -180.0, "NE NW"),
    (-16.0, 180.0, "NE SE SW NW"),
  )

  found = offset(latitude, longitude, (-16, 180))
  expect Quarter.all.filter(quarter => found.is_in(quarter)).map(quarter => quarter.label).join(" ")
    == labels
}

fn leg_between(from: (Latitude, Longitude), to: (Latitude, Longitude), minutes: Minute) -> Leg {
  winds = advisory.all_omitted
  Leg {
    from: Point { hour: 0, latitude: from.0, longitude: from.1, winds },
    to: Point { hour: minutes / 60, latitude: to.0, longitude: to.1, winds },
    minutes,
  }
}

fn check_pace(leg: Leg, town: Town, minute: Minute, later: Minute) {
  require minute <= later < leg.minutes
  tested claim keeps_pace_between(leg, town, minute, later)
}

// Tries short and long spans, from minutes all along the leg.
fn check_spans(leg: Leg, town: Town) {
  for part in 0..8 {
    minute = leg.minutes * part / 8
    for span in [0, 1, 2, 7, 59, 700, 59_939] {
      check_pace(leg, town, minute, min(minute + span, leg.minutes - 1))
    }
  }
}

type Hours = Int where 1 <= it <= 999

test "an offset keeps pace with a center that goes anywhere" (
  from: (Latitude, Longitude),
  to: (Latitude, Longitude),
  hours: Hours,
  town: Town,
) {
  expect check_spans(leg_between(from, to, 60 * hours), town) succeeds
}

// The limit is tightest along the equator or a meridian, and rounding counts most in a slow storm.
test "an offset keeps pace at the poles, the date line and the far side of the globe" {
  for from in [(0, 0), (0, 1800), (-900, 0), (899, -1800), (-170, 1799)] {
    for to in [from, (from.0 + 1, from.1), (from.0, -1799), (0, 1), (900, from.1), (0, -1800)] {
      for (latitude, longitude) in [
        (0.0, 0.0),
        (0.0, 180.0),
        (0.0, 90.0),
        (90.0, 0.0),
        (17.0, -0.1),
      ] {
        for hours in [1, 12, 999] {
          expect check_spans(leg_between(from, to, 60 * hours), Town {
            name: "A",
            latitude,
            longitude,
          }) succeeds
        }
      }
    }
  }
}
