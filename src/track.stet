// Moves a storm's center and its winds along a forecast track, at an even pace between points.
import ./advisory { Advisory, Longitude, Point, Quarter, Strength }

pub type Minute = Int where 0 <= it <= 999 * 60

// A leg covers the minutes from one point up to, but not including, the next.
pub data Leg { from: Point, to: Point, minutes: Minute } where minutes > 0

// The last point is a leg of its own, which lasts for the forecast's final minute.
pub fn legs(forecast: Advisory) -> List<Leg> {
  // Each point starts a leg, which runs to the next point.
  claim result.size == forecast.points.size
  claim every at, leg in result {
    leg.from == forecast.points[at]
      and if at + 1 < result.size {
        leg.to == forecast.points[at + 1] and leg.from.hour * 60 + leg.minutes == leg.to.hour * 60
      } else {
        leg.to == leg.from and leg.minutes == 1
      }
  }

  List.filled_by(forecast.points.size, at => {
    from = forecast.points[at]
    match forecast.points.get(at + 1) {
      some(to) => Leg { from, to, minutes: (to.hour - from.hour) * 60 }
      none => Leg { from, to: from, minutes: 1 }
    }
  })
}

// Returns how many tenths of a degree to travel east. Exactly half a turn goes east.
pub fn eastward(from: Longitude, to: Longitude) -> Int {
  // It ends at the right meridian, and there's no shorter way.
  claim (from + result - to) % 3600 == 0
  claim -1800 < result <= 1800

  east = (to - from).floor_mod(3600)
  if east > 1800 { east - 3600 } else { east }
}

// A center's coordinates are in millionths of a degree. Its longitude runs on past 180 degrees.
pub data Center { latitude: Int, longitude: Int }
pub const degree = 1_000_000
const tenth = degree / 10

spec fn is_between(value: Int, a: Int, b: Int) -> Bool { min(a, b) <= value <= max(a, b) }

pub fn Leg.center(self, minute: Minute) -> Center {
  require minute <= @minutes

  // The center starts at one point, and ends at the other.
  claim if minute == 0 { result.longitude == @from.longitude * tenth }
  claim if minute == @minutes {
    (result.longitude - @to.longitude * tenth) % (360 * degree) == 0
  }

  // If the short way is over the date line, the storm never sweeps back across the rest of the map.
  claim if @from.longitude - @to.longitude > 1800 {
    @from.longitude * tenth <= result.longitude <= @to.longitude * tenth + 360 * degree
  }

  claim if @to.longitude - @from.longitude > 1800 {
    @to.longitude * tenth - 360 * degree <= result.longitude <= @from.longitude * tenth
  }

  // Otherwise it stays between the two points, unless they're half a turn apart.
  claim if (@to.longitude - @from.longitude).abs() < 1800 {
    is_between(result.longitude, @from.longitude * tenth, @to.longitude * tenth)
  }

  claim is_between(result.latitude, @from.latitude * tenth, @to.latitude * tenth)

  // Its pace is even, to within a millionth of a degree.
  claim (
    (result.latitude - @from.latitude * tenth) * @minutes
      - (@to.latitude - @from.latitude) * tenth * minute
  ).abs() < @minutes
  claim (
    (result.longitude - @from.longitude * tenth) * @minutes
      - eastward(@from.longitude, @to.longitude) * tenth * minute
  ).abs() < @minutes

  north = (@to.latitude - @from.latitude) * tenth
  east = eastward(@from.longitude, @to.longitude) * tenth
  Center {
    latitude: @from.latitude * tenth + north * minute / @minutes,
    longitude: @from.longitude * tenth + east * minute / @minutes,
  }
}

// How far a wind reaches at one minute, and how many miles that grows by in each minute.
pub type Edge = known(miles: F64, growth: F64) | unknown

pub fn Leg.edge(self, minute: Minute, strength: Strength, quarter: Quarter) -> Edge {
  spec was = @from.reach(strength, quarter).distance
  spec will_be = @to.reach(strength, quarter).distance

  // A distance that's unknown at a point is unknown all the way to the points on either side.
  claim (result is :unknown) == (was is :unknown or (minute > 0 and will_be is :unknown))

  // A known one starts as it was given, and changes at an even pace.
  claim if result is :known(miles, _) and was is :miles(first) {
    if minute == 0 {
      miles == F64(first)
    } else if will_be is :miles(last) and minute <= @minutes {
      (miles - (F64(first) + F64(last - first) * F64(minute) / F64(@minutes))).abs() <= 0.000001
    }
  }

  :miles(start) = @from.reach(strength, quarter).distance else return :unknown
  match @to.reach(strength, quarter).distance {
    :miles(end) => {
      growth = F64(end - start) / F64(@minutes)
      :known(F64(start) + growth * F64(minute), growth)
    }
    :unknown => if minute == 0 { :known(F64(start), 0.0) } else { :unknown }
  }
}
