// Works out, to the minute, when a town lies inside a forecast's winds.
import ./advisory { Advisory, Quarter, Strength }
import ./towns { Offset, Town }
import ./track { Leg, Minute }

pub type Exposure = outside | unknown | inside

fn exposure_at(leg: Leg, minute: Minute, offset: Offset, strength: Strength) -> Exposure {
  // A town is never called safe when a distance that would say so is unknown, at either end of a
  // leg.
  claim every quarter: Quarter {
    if result is :outside and offset.is_in(quarter) {
      leg.from.reach(strength, quarter).distance is :miles(_)
        and (minute == 0 or leg.to.reach(strength, quarter).distance is :miles(_))
    }
  }

  // A stronger wind counts too, since the weaker one's reach may be unknown, or flagged as too
  // short.
  is_inside = Quarter.all.any(quarter => {
    offset.is_in(quarter) and Strength.all.any(wind => {
      wind.knots >= strength.knots
        and leg.edge(minute, wind, quarter) is :known(miles, _)
        and offset.miles < miles
    })
  })

  if is_inside { return :inside }
  is_unknown = Quarter.all.any(quarter => {
    offset.is_in(quarter) and leg.edge(minute, strength, quarter) is :unknown
  })

  if is_unknown { :unknown } else { :outside }
}

// A run of minutes with the same exposure, which includes both `first` and `last`.
pub data Spell { exposure: Exposure, first: Moment, last: Moment }

// Divides the whole forecast into spells, for winds of at least `strength`.
pub fn spells(forecast: Advisory, town: Town, strength: Strength) -> List<Spell> {
  var found = List<Spell>()
  for leg in track.legs(forecast) {
    start = forecast.time_of(leg.from)
    var minute = 0
    while minute < leg.minutes {
      offset = town.offset_from(leg.center(minute))
      exposure = exposure_at(leg, minute, offset, strength)
      first = start + 1m * minute
      minute += steady_minutes(leg, minute, offset)
      last = start + 1m * (minute - 1)
      if edit found.last() is some(spell) and spell.exposure == exposure {
        spell.last = last
      } else {
        found.push(Spell { exposure, first, last })
      }
    }
  }

  found
}

// Both are rounded up, so that a step is never too long.
const miles_in_a_tenth_of_a_degree = 6.01
const rounding_miles = 0.001

// Returns how many minutes, from this one, are sure to have the same exposure. It can't change
// until the town meets a wind's edge or a line between quarters, and the storm's speed limits how
// soon that can be. So a distant town takes a few steps for each leg, and not one for each minute.
fn steady_minutes(leg: Leg, minute: Minute, offset: Offset) -> Int {
  // A distance that's known at a point may be unknown just after it.
  if minute == 0 { return 1 }

  tenths = (leg.to.latitude - leg.from.latitude).abs()
    + track.eastward(leg.from.longitude, leg.to.longitude).abs()
  speed = F64(tenths) * miles_in_a_tenth_of_a_degree / F64(leg.minutes)
  var steady =
    minutes_to_close(min(offset.east.abs(), offset.north.abs()), speed, leg.minutes - minute)
  for quarter in Quarter.all {
    if not offset.is_in(quarter) { continue }
    for wind in Strength.all {
      if leg.edge(minute, wind, quarter) is :known(miles, growth) {
        steady = minutes_to_close((offset.miles - miles).abs(), speed + growth.abs(), steady)
      }
    }
  }

  steady
}

// Returns the whole minutes that a gap lasts if it closes at this speed, from 1 up to `limit`.
fn minutes_to_close(miles: F64, speed: F64, limit: Int) -> Int {
  if speed == 0.0 {
    limit
  } else {
    ((miles - rounding_miles) / speed).floor().to_int_clamped(1, limit)
  }
}
