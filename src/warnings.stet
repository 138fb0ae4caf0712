// Finds and words the warnings of rejected, missing, misdated and flagged advisories.
import ./advisory { Advisory, Point, number_text, storm_text, time_text }
import ./archive { Archive }
import ./code { Rejection }
import ./dates
import ./flags { Inversion }
import ./gaps { Gap }

fn rejection_warning(rejection: Rejection) -> Text {
  "cyclone: line {rejection.line}: rejected: {rejection.problem.message}"
}

fn flag_warning(forecast: Advisory, point: Point, found: Inversion) -> Text {
  place = "{forecast.title()}, hour {point.hour}, {found.quarter.label}"
  "cyclone: {place}: flagged: {found.stronger.knots} kt reaches farther than {found.weaker.knots} kt"
}

// There's a line for each stronger wind that reaches too far at this point.
spec fn warns_of(lines: [Text], forecast: Advisory, point: Point) -> Bool {
  every found: Inversion {
    if flags.is_inverted(point, found.quarter, found.stronger, found.weaker) {
      lines.has(flag_warning(forecast, point, found))
    }
  }
}

fn flag_warnings(forecast: Advisory) -> List<Text> {
  claim every point in forecast.points { warns_of(result, forecast, point) }
  claim result.is_empty() == not flags.is_flagged(forecast)

  var lines = List<Text>()
  for point in forecast.points {
    lines.append(flags.inversions(point).map(found => flag_warning(forecast, point, found)))
  }

  lines
}

fn date_warning(forecast: Advisory, previous: Advisory) -> Text {
  other = "advisory {number_text(previous.number)}'s {time_text(previous.issued)}"
  "cyclone: {forecast.title()}: misdated: {time_text(forecast.issued)} is before {other}"
}

spec fn warns_of_dates(lines: [Text], kept: [Advisory]) -> Bool {
  every at in 1..kept.size {
    if dates.runs_backward(kept, at) { lines.has(date_warning(kept[at], kept[at - 1])) }
  }
}

fn date_warnings(kept: [Advisory]) -> List<Text> {
  claim warns_of_dates(result, kept)
  claim result.is_empty() == dates.are_in_order(kept)

  var lines = List<Text>()
  for at, forecast in kept {
    if dates.is_misdated(kept, at) { lines.push(date_warning(forecast, kept[at - 1])) }
  }

  lines
}

fn gap_warning(gap: Gap) -> Text {
  (first, last) = (number_text(gap.first), number_text(gap.last))
  numbers = if gap.first == gap.last { "advisory {first}" } else { "advisories {first} to {last}" }
  "cyclone: storm {storm_text(gap.storm)} {numbers}: missing"
}

// Returns the lines in the order that they're printed.
pub fn of(decoded: Archive) -> List<Text> {
  claim every rejection in decoded.rejections { result.has(rejection_warning(rejection)) }
  claim every forecast in decoded.advisories + decoded.copies {
    every point in forecast.points { warns_of(result, forecast, point) }
  }

  claim every gap in gaps.find(decoded.advisories) { result.has(gap_warning(gap)) }
  claim warns_of_dates(result, decoded.advisories)
  claim result.is_empty()
    == (decoded.rejections.is_empty()
      and gaps.find(decoded.advisories).is_empty()
      and dates.are_in_order(decoded.advisories)
      and not (decoded.advisories + decoded.copies).any(flags.is_flagged))

  var lines = decoded.rejections.map(rejection_warning)
    + gaps.find(decoded.advisories).map(gap_warning)
    + date_warnings(decoded.advisories)
  readable = decoded.advisories + decoded.copies
  for done, forecast in readable {
    invariant every earlier in readable[..done] {
      every point in earlier.points { warns_of(lines, earlier, point) }
    }

    lines.append(flag_warnings(forecast))
  }

  lines
}
