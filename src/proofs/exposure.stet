// Why the minutes that `steady_minutes` skips all have the same exposure, rounding included.
part of exposure

spec fn still_says(spells: [Spell], earlier: [Spell]) -> Bool {
  every moment: Moment {
    every exposure: Exposure {
      if says(earlier, moment, exposure) { says(spells, moment, exposure) }
    }
  }
}

spec fn is_speed(speed: F64) -> Bool { speed == 0.0 or 0.00001 <= speed <= 30_000.0 }

// A gap that closes at this speed is still open after so many minutes, with room for rounding.
spec fn lasts(gap: F64, speed: F64, passed: Minute) -> Bool {
  opaque
  speed == 0.0 or speed * F64(passed) + 0.0009 < gap
}

spec fn edge_lasts(
  leg: Leg,
  minute: Minute,
  offset: Offset,
  wind: Strength,
  quarter: Quarter,
  passed: Minute,
) -> Bool {
  if offset.is_in(quarter) and leg.edge(minute, wind, quarter) is :known(miles, growth) {
    lasts((offset.miles - miles).abs(), top_speed(leg) + growth.abs(), passed)
  }
}

// The town can't yet have met a line between quarters, or any of the first `edges` edges.
spec fn is_steady(leg: Leg, minute: Minute, offset: Offset, passed: Minute, edges: Int) -> Bool {
  lasts(min(offset.east.abs(), offset.north.abs()), top_speed(leg), passed)
    and every quarter: Quarter {
      every wind: Strength {
        if 3 * Int(quarter) + Int(wind) < edges {
          edge_lasts(leg, minute, offset, wind, quarter, passed)
        }
      }
    }
}

proof fn speed_range(leg: Leg) {
  claim top_speed(leg) == 0.0 or 0.0001 <= top_speed(leg) <= 22_000.0
}

proof fn growth_range(start: Miles, end: Miles, minute: Minute, minutes: Minute) {
  require minute <= minutes, minutes > 0

  spec growth = F64(end - start) / F64(minutes)
  claim growth == 0.0 or 0.000016 <= growth.abs() <= 1000.0
  claim -1.0 <= F64(start) + growth * F64(minute) <= 1000.0
}

proof fn edge_range(leg: Leg, minute: Minute, wind: Strength, quarter: Quarter) {
  require minute <= leg.minutes
  claim if leg.edge(minute, wind, quarter) is :known(miles, growth) {
    -1.0 <= miles <= 1000.0 and (growth == 0.0 or 0.000016 <= growth.abs() <= 1000.0)
  }

  if leg.from.reach(wind, quarter).distance is :miles(start)
      and leg.to.reach(wind, quarter).distance is :miles(end) {
    growth_range(start, end, minute, leg.minutes)
  }
}

proof fn keeps_quarters(was: Offset, now: Offset, speed: F64, passed: Minute) {
  require is_speed(speed), is_within_reach(was, now, speed, passed)
  require lasts(min(was.east.abs(), was.north.abs()), speed, passed)
  claim every quarter: Quarter { now.is_in(quarter) == was.is_in(quarter) }
}

proof fn even_growth(start: F64, growth: F64, minute: Minute, passed: Minute) {
  require 0.0 <= start <= 1000.0, growth.abs() <= 1000.0, minute + passed <= 999 * 60
  claim ((start + growth * F64(minute + passed)) - (start + growth * F64(minute))).abs()
    <= growth.abs() * F64(passed) + 0.00001
  claim if growth == 0.0 {
    start + growth * F64(minute + passed) == start + growth * F64(minute)
  }
}

spec fn has_grown(before: F64, after: F64, growth: F64, passed: Minute) -> Bool {
  opaque
  if growth == 0.0 {
    after == before
  } else {
    (after - before).abs() <= growth.abs() * F64(passed) + 0.00001
  }
}

proof fn edge_grows(leg: Leg, minute: Minute, passed: Minute, wind: Strength, quarter: Quarter) {
  require minute > 0, minute + passed < leg.minutes
  claim match leg.edge(minute, wind, quarter) {
    :known(before, growth) => leg.edge(minute + passed, wind, quarter) is :known(after, _)
      and has_grown(before, after, growth, passed)
    :unknown => leg.edge(minute + passed, wind, quarter) is :unknown
  }

  edge_range(leg, minute, wind, quarter)
  if leg.edge(minute, wind, quarter) is :known(_, growth)
      and leg.from.reach(wind, quarter).distance is :miles(start) {
    even_growth(F64(start), growth, minute, passed)
  }
}

// The town's distance goes from `was` to `now`, and the wind's reach from `before` to `after`.
proof fn gap_stays_open(
  was: F64,
  now: F64,
  speed: F64,
  before: F64,
  after: F64,
  growth: F64,
  passed: Minute,
) {
  require 0.0 <= was <= 11_000.0,
    0.0 <= now <= 11_000.0,
    -1.0 <= before <= 1000.0,
    -1.0 <= after <= 1000.0
  require 0.0 <= speed <= 22_000.0, growth.abs() <= 1000.0
  require (now - was).abs() <= if speed == 0.0 { 0.0 } else { speed * F64(passed) + 0.0005 }
  require has_grown(before, after, growth, passed)
  require lasts((was - before).abs(), speed + growth.abs(), passed)
  claim (was < before) == (now < after)

  unfold has_grown(before, after, growth, passed)
  unfold lasts((was - before).abs(), speed + growth.abs(), passed)
  cases speed == 0.0, growth == 0.0
}

// An unknown edge stays unknown, and the town stays on the same side of a known one.
proof fn keeps_side(
  leg: Leg,
  minute: Minute,
  passed: Minute,
  was: Offset,
  now: Offset,
  wind: Strength,
  quarter: Quarter,
) {
  require minute > 0,
    minute + passed < leg.minutes,
    is_within_reach(was, now, top_speed(leg), passed)
  require was.is_in(quarter), edge_lasts(leg, minute, was, wind, quarter, passed)
  claim match leg.edge(minute, wind, quarter) {
    :known(before, _) => leg.edge(minute + passed, wind, quarter) is :known(after, _)
      and (was.miles < before) == (now.miles < after)
    :unknown => leg.edge(minute + passed, wind, quarter) is :unknown
  }

  speed_range(leg)
  edge_range(leg, minute, wind, quarter)
  edge_range(leg, minute + passed, wind, quarter)
  edge_grows(leg, minute, passed, wind, quarter)
  if leg.edge(minute, wind, quarter) is :known(before, growth)
      and leg.edge(minute + passed, wind, quarter) is :known(after, _) {
    gap_stays_open(was.miles, now.miles, top_speed(leg), before, after, growth, passed)
  }
}

proof fn keeps_exposure(
  leg: Leg,
  minute: Minute,
  passed: Minute,
  was: Offset,
  now: Offset,
  strength: Strength,
) {
  require minute > 0,
    minute + passed < leg.minutes,
    is_within_reach(was, now, top_speed(leg), passed)
  require is_steady(leg, minute, was, passed, 12)
  claim exposure_at(leg, minute + passed, now, strength) == exposure_at(leg, minute, was, strength)

  speed_range(leg)
  keeps_quarters(was, now, top_speed(leg), passed)
  prove every quarter: Quarter {
    every wind: Strength {
      if was.is_in(quarter) {
        reaches(leg.edge(minute, wind, quarter), was)
            == reaches(leg.edge(minute + passed, wind, quarter), now)
          and (leg.edge(minute, wind, quarter) is :unknown)
            == (leg.edge(minute + passed, wind, quarter) is :unknown)
      }
    }
  } by {
    if was.is_in(quarter) { keeps_side(leg, minute, passed, was, now, wind, quarter) }
  }
}

proof fn skipping_is_safe(leg: Leg, minute: Minute, later: Minute, town: Town, strength: Strength) {
  require minute <= later < leg.minutes
  require later < minute + steady_minutes(leg, minute, globe.offset_of(town, leg.center(minute)))
  claim if keeps_pace(leg, town) {
    seen(leg, later, town, strength) == seen(leg, minute, town, strength)
  }

  if keeps_pace(leg, town) and later > minute {
    was = globe.offset_of(town, leg.center(minute))
    now = globe.offset_of(town, leg.center(later))

    // This is the one place that needs the fact of trigonometry.
    prove is_within_reach(was, now, top_speed(leg), later - minute)
    keeps_exposure(leg, minute, later - minute, was, now, strength)
  }
}
