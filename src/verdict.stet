// Judges each of a storm's forecasts against what happened.
import ./advisory { Advisory, Strength }
import ./arrival { Prediction }
import ./dates
import ./exposure { Spell }
import ./record { Actual }
import ./stays
import ./towns { Town }

pub type Verdict =
  | error(Duration)  // Positive is too late.
  | missed
  | false_alarm
  | not_covered  // The record ends before the time that was predicted.
  | unknown
  | misdated

// One row of the table.
pub data Finding { verdict: Verdict, predicted: Prediction, actual: Actual }

// The row only says what the record's spells show, from `start` through their `last` minute.
spec fn is_borne_out(found: Finding, spells: [Spell], start: Moment, last: Moment) -> Bool {
  record.is_actual(found.actual, spells, start) and match (found.predicted, found.actual) {
    (:at(due), :at(time)) => found.verdict is :error(by)
      and by == due - time
      and record.is_calm(spells, start, time)
      and exposure.says(spells, time, :inside)
    (:at(due), :not_yet) => record.is_calm(spells, start, none)
      and if due <= last { found.verdict is :false_alarm } else { found.verdict is :not_covered }
    (:clear, _) => found.verdict is :missed | :unknown
    else => found.verdict is :unknown
  }
}

// Winds that weren't forecast are always a miss, and an unknown minute is never passed over.
spec fn hides_nothing(
  found: Finding?,
  forecast: Advisory,
  predicted: Prediction,
  spells: [Spell],
) -> Bool {
  came = record.meets(spells, :inside, forecast.issued, forecast.end())
  may_have_come = record.meets(spells, :unknown, forecast.issued, forecast.end())
  (found?.verdict == :missed) == (predicted is :clear and came)
    and (found is none)
      == (predicted is :already or (predicted is :clear and not came and not may_have_come))
}

// Returns what's found for each of the storm's advisories, or none if it gets no row. Every minute
// is judged, so no brush is passed over.
pub fn findings(storm: [Advisory], town: Town, strength: Strength) -> List<Finding?> {
  require record.is_one_storm(storm)
  claim result.size == storm.size
  claim every at, forecast in storm {
    predicted = arrival.predicted(forecast, town, strength, lasting: 1)
    if dates.are_in_order(storm) {
      spells = record.spells(storm, town, strength)
      hides_nothing(result[at], forecast, predicted, spells)
        and if result[at] is some(found) {
          found.predicted == predicted
            and is_borne_out(found, spells, forecast.issued, storm[storm.size - 1].issued)
        }
    } else if predicted is :already {
      result[at] is none
    } else {
      result[at] == Finding { verdict: :misdated, predicted, actual: :no_record }
    }
  }

  happened = record.of(storm, town, strength)
  storm.map(forecast => {
    predicted = arrival.predicted(forecast, town, strength, stays.every_stay_counts)
    actual = happened?.arrival(forecast.issued) else :no_record
    verdict = try judge(predicted, actual, forecast.end(), storm[storm.size - 1].issued)
    Finding { verdict, predicted, actual }
  })
}

// Returns the verdict of each row that a town has, over all the storms.
pub fn in_season(advisories: [Advisory], town: Town, strength: Strength) -> List<Verdict> {
  // No storm is left out, or counted twice.
  claim result == advisories
    .chunks_by(forecast => forecast.storm)
    .flat_map(storm => in_storm(storm, town, strength))

  var judged = List<Verdict>()
  for storm in advisories.chunks_by(forecast => forecast.storm) {
    judged.append(in_storm(storm, town, strength))
  }

  judged
}

pub fn in_storm(storm: [Advisory], town: Town, strength: Strength) -> List<Verdict> {
  findings(storm, town, strength).filter_map(found => found?.verdict)
}

// The forecast runs through `end`, and the record through `last`.
fn judge(predicted: Prediction, actual: Actual, end: Moment, last: Moment) -> Verdict? {
  match (predicted, actual) {
    (:already, _) => none
    (_, :no_record) => :misdated
    (:clear, :at(time) | :unknown(_, some(time))) if time <= end => :missed
    (:clear, :unknown(earliest, _)) if earliest <= end => :unknown
    (:clear, _) => none
    (:unknown(_, _), _) | (_, :unknown(_, _)) => :unknown
    (:at(due), :at(time)) => :error(due - time)
    (:at(due), :not_yet) => if due <= last { :false_alarm } else { :not_covered }
  }
}
