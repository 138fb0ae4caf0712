import ./archive
import ./exposure { Exposure }
import ./helpers { minute }

// Each has winds that reach 100 miles all around. The town is on the date line at the equator,
// 300.2 miles from `west` and from `east`.
const gales = "31100 32100 33100 34100"
const west = "11000 21750 {gales}"
const east = "17000 21750 {gales}"
const overhead = "11000 21800 {gales}"
const town = Town { name: "Line", latitude: 0.0, longitude: 180.0 }

// Takes each advisory's number, its hours after the epoch, and its hour-0 point. The forecasts all
// go on to the town, which the record has to ignore.
fn storm_of(advisories: [(Int, Int, Str)]) -> List<Advisory> {
  messages = advisories.map(((number, hour, point)) => {
    issued = "197001{(1 + hour / 24).zero_pad(2)}{(hour % 24).zero_pad(2)}"
    "CYCLONE 197001 00{number} {issued} 90000 {point} 90001 {overhead} =\n"
  })

  archive.decode(messages.join("")).advisories
}

fn timeline(advisories: [(Int, Int, Str)]) -> List<(Exposure, Int, Int)> {
  spells(storm_of(advisories), town, :gale)
    .map(spell => (spell.exposure, spell.first.seconds() / 60, spell.last.seconds() / 60))
}

expect timeline([(1, 0, west)]) == [(:outside, 0, 0)]

test "the storm takes the short way between neighbors that are up to a day apart" {
  expect timeline([(1, 0, west), (2, 24, east)])
    == [(:outside, 0, 480), (:inside, 481, 959), (:outside, 960, 1440)]
}

test "the minutes are unknown across a missing advisory, or more than a day" {
  (number, hour) = each((3, 1), (2, 25))
  expect timeline([(1, 0, west), (number, hour, overhead)])
    == [(:outside, 0, 0), (:unknown, 1, 60 * hour - 1), (:inside, 60 * hour, 60 * hour)]
}

test "restored distances count, and slashed ones are unknown" {
  expect timeline([(1, 0, west), (2, 1, "11000 21750"), (3, 2, "11000 21750 31///")])
    == [(:outside, 0, 60), (:unknown, 61, 120)]
}

test "at a shared time, the record runs up to the first point and goes on from the last" {
  expect timeline([(1, 0, west), (2, 10, overhead), (3, 10, west), (4, 10, east), (5, 11, east)])
    == [(:outside, 0, 400), (:inside, 401, 599), (:outside, 600, 660)]
  expect timeline([(1, 0, west), (each(2, 3), 0, overhead)]) == [(:inside, 0, 0)]
}

test "a storm with any misdated advisory has no record" {
  expect of(storm_of([(1, 0, west), (2, 6, west), (4, 5, west)]), town, :gale) is none
}

test "an actual arrival goes by the record from that minute on" {
  storm =
    storm_of([(1, 0, west), (2, 24, east), (4, 25, overhead), (5, 25, east), (7, 26, overhead)])
  found = of(storm, town, :gale) else panic("the dates are in order")
  expect found.arrival(minute(0)) == :at(minute(481))
  expect found.arrival(minute(959)) == :at(minute(959))
  expect found.arrival(minute(960)) == :unknown(minute(1441), minute(1560))
  expect found.arrival(minute(1500)) == :unknown(minute(1501), minute(1560))
  expect found.arrival(minute(1560)) == :at(minute(1560))
}

test "winds that the record never has are none, unless a minute is unknown" {
  found = of(storm_of([(1, 0, west), (3, 1, west), (4, 2, west)]), town, :gale)
  expect found?.arrival(minute(0)) == :unknown(minute(1), none)
  expect found?.arrival(minute(60)) == :not_yet
}
