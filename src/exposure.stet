// Works out, to the minute, when a town lies inside a forecast's winds.
import ./advisory { Advisory, Miles, Quarter, Strength }
import ./globe { Offset, is_on_globe, is_within_reach, keeps_pace, top_speed }
import ./towns { Town }
import ./track { Edge, Leg, Minute }

part proofs/exposure

pub type Exposure = outside | unknown | inside

spec fn reaches(edge: Edge, offset: Offset) -> Bool {
  edge is :known(miles, _) and offset.miles < miles
}

fn exposure_at(leg: Leg, minute: Minute, offset: Offset, strength: Strength) -> Exposure {
  // It's inside if a wind that's strong enough is known to reach it. Otherwise it's unknown just
  // when the distance is.
  claim (result is :inside) == any quarter: Quarter {
    any wind: Strength {
      offset.is_in(quarter)
        and wind.knots >= strength.knots
        and reaches(leg.edge(minute, wind, quarter), offset)
    }
  }

  claim if result is not :inside {
    (result is :unknown) == any quarter: Quarter {
      offset.is_in(quarter) and leg.edge(minute, strength, quarter) is :unknown
    }
  }

  // A town is never called safe when a distance that would say so is unknown, at either end of a
  // leg.
  claim every quarter: Quarter {
    if result is :outside and offset.is_in(quarter) {
      leg.from.reach(strength, quarter).distance is :miles(_)
        and (minute == 0 or leg.to.reach(strength, quarter).distance is :miles(_))
    }
  }

  // A stronger wind counts too, since the weaker one's reach may be unknown, or flagged as too
  // short.
  is_inside = Quarter.all.any(quarter => {
    offset.is_in(quarter) and Strength.all.any(wind => {
      wind.knots >= strength.knots
        and leg.edge(minute, wind, quarter) is :known(miles, _)
        and offset.miles < miles
    })
  })

  if is_inside { return :inside }
  is_unknown = Quarter.all.any(quarter => {
    offset.is_in(quarter) and leg.edge(minute, strength, quarter) is :unknown
  })

  if is_unknown { :unknown } else { :outside }
}

// A run of minutes with the same exposure, which includes both `first` and `last`.
pub data Spell { exposure: Exposure, first: Moment, last: Moment }

// The spells are in order with no gap or overlap, from `first` up to but not including `end`.
// Neighbors differ, so each spell is a whole run of minutes.
pub spec fn is_timeline(spells: [Spell], first: Moment, end: Moment) -> Bool {
  if spells.is_empty() { return first == end }
  spells[0].first == first
    and spells[spells.size - 1].last + 1m == end
    and (every spell in spells { first <= spell.first <= spell.last < end })
    and (every at in 1..spells.size { spells[at].first == spells[at - 1].last + 1m })
    and (every at in 1..spells.size { spells[at].exposure != spells[at - 1].exposure })
    and every at, spell in spells {
      every before in 0..at { spells[before].last < spell.first }
    }
}

// A spell with this exposure includes the moment.
pub spec fn says(spells: [Spell], moment: Moment, exposure: Exposure) -> Bool {
  any spell in spells {
    spell.first <= moment <= spell.last and spell.exposure == exposure
  }
}

// What a look at just this minute finds.
pub spec fn seen(leg: Leg, minute: Minute, town: Town, strength: Strength) -> Exposure {
  require minute <= leg.minutes

  exposure_at(leg, minute, globe.offset_of(town, leg.center(minute)), strength)
}

// The spells give each of the leg's minutes before `until` what a look at that minute would. That
// rests on one fact of trigonometry, `keeps_pace`, which is only tested.
pub spec fn agrees(
  spells: [Spell],
  start: Moment,
  leg: Leg,
  until: Minute,
  town: Town,
  strength: Strength,
) -> Bool {
  require until <= leg.minutes

  if keeps_pace(leg, town) {
    every minute in 0..until {
      says(spells, start + 1m * minute, seen(leg, minute, town, strength))
    }
  }
}

// Divides the whole forecast into spells, for winds of at least `strength`.
pub fn spells(forecast: Advisory, town: Town, strength: Strength) -> List<Spell> {
  claim is_timeline(result, forecast.time_of(forecast.points[0]), forecast.end() + 1m)

  // Skipping minutes changes nothing, so no unknown minute is hidden in a calm spell.
  claim every leg in track.legs(forecast) {
    agrees(result, forecast.time_of(leg.from), leg, leg.minutes, town, strength)
  }

  spec began = forecast.time_of(forecast.points[0])
  legs = track.legs(forecast)
  var found = List<Spell>()
  for done, leg in legs {
    invariant is_timeline(
      found,
      began,
      if done < legs.size { forecast.time_of(legs[done].from) } else { forecast.end() + 1m },
    )
    invariant every past in legs[..done] {
      agrees(found, forecast.time_of(past.from), past, past.minutes, town, strength)
    }

    add_leg(edit found, forecast.time_of(leg.from), leg, town, strength)
  }

  found
}

// Adds the minutes of a leg that begins at `start`. Without `inline`, a season takes 7% longer.
pub inline fn add_leg(
  edit found: List<Spell>,
  start: Moment,
  leg: Leg,
  town: Town,
  strength: Strength,
) {
  spec began = (old found).first()?.first else start

  // Sums of Moments are clamped at the ends of their range, so it has to be far from those.
  proved require -(1 << 58) <= start.micros() <= 1 << 58, is_timeline(found, began, start)
  claim is_timeline(found, began, start + 1m * leg.minutes), still_says(found, old found)
  claim agrees(found, start, leg, leg.minutes, town, strength)

  var minute = 0
  while minute < leg.minutes {
    invariant agrees(found, start, leg, minute, town, strength)

    offset = globe.offset_of(town, leg.center(minute))
    exposure = exposure_at(leg, minute, offset, strength)
    next = minute + steady_minutes(leg, minute, offset)
    prove every later in minute..next {
      if keeps_pace(leg, town) { seen(leg, later, town, strength) == exposure }
    } by {
      skipping_is_safe(leg, minute, later, town, strength)
    }

    add_spell(edit found, Spell {
      exposure,
      first: start + 1m * minute,
      last: start + 1m * (next - 1),
    })

    minute = next
  }
}

// Lengthens the last spell instead, if its exposure is the same.
pub fn add_spell(edit found: List<Spell>, spell: Spell) {
  spec began = (old found).first()?.first else spell.first
  proved require spell.first <= spell.last < spell.last + 1m, is_timeline(found, began, spell.first)
  claim is_timeline(found, began, spell.last + 1m), still_says(found, old found)
  claim every moment: Moment {
    if spell.first <= moment <= spell.last { says(found, moment, spell.exposure) }
  }

  if edit found.last() is some(previous) and previous.exposure == spell.exposure {
    previous.last = spell.last
  } else {
    found.push(spell)
  }
}

// Both are rounded up, so that a step is never too long.
const miles_in_a_tenth_of_a_degree = 6.01
const rounding_miles = 0.001

// Returns how many minutes, from this one, are sure to have the same exposure. It can't change
// until the town meets a wind's edge or a line between quarters, and the storm's speed limits how
// soon that can be. So a distant town takes a few steps for each leg, and not one for each minute.
fn steady_minutes(leg: Leg, minute: Minute, offset: Offset) -> Int {
  require minute < leg.minutes
  claim 1 <= result <= leg.minutes - minute
  claim if minute == 0 { result == 1 }
  claim if is_on_globe(offset) {
    every passed in 1..result { is_steady(leg, minute, offset, passed, 12) }
  }

  // A distance that's known at a point may be unknown just after it.
  if minute == 0 { return 1 }

  tenths = (leg.to.latitude - leg.from.latitude).abs()
    + track.eastward(leg.from.longitude, leg.to.longitude).abs()
  speed = F64(tenths) * miles_in_a_tenth_of_a_degree / F64(leg.minutes)
  var steady =
    minutes_to_close(min(offset.east.abs(), offset.north.abs()), speed, leg.minutes - minute)
  prove identical(speed, top_speed(leg))
  proof speed_range(leg)
  for quarters_done, quarter in Quarter.all {
    invariant 1 <= steady <= leg.minutes - minute
    invariant if is_on_globe(offset) {
      every passed in 1..steady { is_steady(leg, minute, offset, passed, 3 * quarters_done) }
    }

    if not offset.is_in(quarter) { continue }
    for winds_done, wind in Strength.all {
      invariant 1 <= steady <= leg.minutes - minute
      invariant if is_on_globe(offset) {
        every passed in 1..steady {
          is_steady(leg, minute, offset, passed, 3 * quarters_done + winds_done)
        }
      }

      proof edge_range(leg, minute, wind, quarter)
      if leg.edge(minute, wind, quarter) is :known(miles, growth) {
        prove is_speed(speed + growth.abs())
        prove if is_on_globe(offset) { 0.0 <= (offset.miles - miles).abs() <= 20_000.0 }
        steady = minutes_to_close((offset.miles - miles).abs(), speed + growth.abs(), steady)
      }
    }
  }

  steady
}

// Returns the whole minutes that a gap lasts if it closes at this speed, from 1 up to `limit`.
fn minutes_to_close(miles: F64, speed: F64, limit: Int) -> Int {
  require limit >= 1
  claim 1 <= result <= limit
  claim if 0.0 <= miles <= 20_000.0 and is_speed(speed) and limit <= 999 * 60 {
    every passed in 1..result { lasts(miles, speed, passed) }
  }

  if speed == 0.0 {
    limit
  } else {
    ((miles - rounding_miles) / speed).floor().to_int_clamped(1, limit)
  }
}
