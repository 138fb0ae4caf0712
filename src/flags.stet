// Finds where an advisory's stronger winds reach farther than its weaker ones, which can't be so.
import ./advisory { Advisory, Point, Quarter, Strength }

pub data Inversion { quarter: Quarter, stronger: Strength, weaker: Strength }

pub spec fn is_inverted(
  point: Point,
  quarter: Quarter,
  stronger: Strength,
  weaker: Strength,
) -> Bool {
  stronger.knots > weaker.knots
    and point.reach(stronger, quarter).distance is :miles(far)
    and point.reach(weaker, quarter).distance is :miles(near)
    and far > near
}

// 64 knots is compared with 34 too, since the distance for 50 may be unknown.
const pairs: [(Strength, Strength); 3] = [
  (:storm, :gale),
  (:hurricane, :gale),
  (:hurricane, :storm),
]

const candidates: List<Inversion> = Quarter.all.flat_map(
  quarter => pairs.map(((stronger, weaker)) => Inversion { quarter, stronger, weaker })
)

pub fn inversions(point: Point) -> List<Inversion> {
  claim every found: Inversion {
    result.has(found) == is_inverted(point, found.quarter, found.stronger, found.weaker)
  }

  candidates.filter(each => {
    point.reach(each.stronger, each.quarter).distance is :miles(inner)
      and point.reach(each.weaker, each.quarter).distance is :miles(outer)
      and inner > outer
  })
}

pub fn is_flagged(forecast: Advisory) -> Bool {
  // Nobody is shown impossible winds without a flag.
  claim every point in forecast.points {
    every found: Inversion {
      if is_inverted(point, found.quarter, found.stronger, found.weaker) { result }
    }
  }

  // Nor is a sound advisory flagged.
  claim if result {
    any point in forecast.points {
      any found: Inversion {
        is_inverted(point, found.quarter, found.stronger, found.weaker)
      }
    }
  }

  forecast.points.any(point => not inversions(point).is_empty())
}
