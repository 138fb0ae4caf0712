// Where a town lies from a storm's center, on the globe. This also has `keeps_pace`, the one fact
// that the proofs about spells assume.
import ./advisory { Quarter }
import ./towns { Town }
import ./track { Center, Leg, Minute }

const earth_radius = 3440.065  // In nautical miles, as every length here is.

// A town this close to the line between two quarters is in both, so rounding can't pick the calmer.
const line_width = 0.00001

// `miles` is the great-circle distance from the center. `east` and `north` place the town on the
// plane that touches the globe there, so their signs give the quarter of its compass bearing.
pub data Offset { miles: F64, east: F64, north: F64 }

// Without `inline`, a season takes 4% longer.
pub inline fn offset_of(town: Town, center: Center) -> Offset {
  from = (F64(center.latitude) / F64(track.degree)).to_radians()
  to = town.latitude.to_radians()
  apart = (town.longitude - F64(center.longitude) / F64(track.degree)).to_radians()

  east = to.cos() * apart.sin()
  north = from.cos() * to.sin() - from.sin() * to.cos() * apart.cos()
  up = from.sin() * to.sin() + from.cos() * to.cos() * apart.cos()
  Offset {
    miles: earth_radius * (east * east + north * north).sqrt().atan2(up),
    east: earth_radius * east,
    north: earth_radius * north,
  }
}

pub fn Offset.is_in(self, quarter: Quarter) -> Bool {
  is_east = @east > line_width
  is_west = @east < -line_width
  is_north = @north > line_width
  is_south = @north < -line_width
  match quarter {
    :northeast => not is_south and not is_west
    :southeast => not is_north and not is_west
    :southwest => not is_north and not is_east
    :northwest => not is_south and not is_east
  }
}

// No town falls between the quarters.
claim every offset: Offset {
  offset.is_in(:northeast)
    or offset.is_in(:southeast)
    or offset.is_in(:southwest)
    or offset.is_in(:northwest)
}

// What the proofs about spells suppose of `offset_of`, since the prover can't follow its sines
// and cosines: a town's offset changes no faster than the center moves. globe.tests tries it.
pub spec fn keeps_pace(leg: Leg, town: Town) -> Bool {
  opaque
  every minute in 0..leg.minutes {
    every later in minute..leg.minutes { keeps_pace_between(leg, town, minute, later) }
  }
}

pub spec fn keeps_pace_between(leg: Leg, town: Town, minute: Minute, later: Minute) -> Bool {
  require minute <= later < leg.minutes

  was = offset_of(town, leg.center(minute))
  now = offset_of(town, leg.center(later))
  is_within_reach(was, now, top_speed(leg), later - minute)
}

// In miles a minute. A tenth of a degree is a little over 6.004 miles at most.
pub spec fn top_speed(leg: Leg) -> F64 {
  tenths = (leg.to.latitude - leg.from.latitude).abs()
    + track.eastward(leg.from.longitude, leg.to.longitude).abs()
  F64(tenths) * 6.01 / F64(leg.minutes)
}

pub spec fn is_within_reach(was: Offset, now: Offset, speed: F64, minutes: Minute) -> Bool {
  // A center that moves is rounded to a millionth of a degree.
  most = if speed == 0.0 { 0.0 } else { speed * F64(minutes) + 0.0005 }
  is_on_globe(was)
    and is_on_globe(now)
    and (now.miles - was.miles).abs() <= most
    and (now.east - was.east).abs() <= most
    and (now.north - was.north).abs() <= most
}

pub spec fn is_on_globe(offset: Offset) -> Bool {
  0.0 <= offset.miles <= 11_000.0
    and offset.east.abs() <= 11_000.0
    and offset.north.abs() <= 11_000.0
}
