// Judges each of a storm's forecasts against what happened.
import ./advisory { Advisory, Strength }
import ./arrival { Arrival }
import ./record
import ./towns { Town }

pub type Verdict =
  | error(Duration)  // Positive is too late.
  | missed
  | false_alarm
  | not_covered  // The record ends before the time that was predicted.
  | unknown
  | misdated

// One row of the table. There's no actual arrival if the storm has no record.
pub data Finding { verdict: Verdict, predicted: Arrival, actual: Arrival? }

// Returns what's found for each of the storm's advisories, or none if it gets no row.
pub fn findings(storm: [Advisory], town: Town, strength: Strength) -> List<Finding?> {
  require storm.size > 0

  happened = record.of(storm, town, strength)
  storm.map(forecast => {
    predicted = arrival.predicted(forecast, town, strength)
    actual = happened?.arrival(forecast.issued)
    verdict = try judge(predicted, actual, forecast.end(), storm[storm.size - 1].issued)
    Finding { verdict, predicted, actual }
  })
}

// The forecast runs through `end`, and the record through `last`.
fn judge(predicted: Arrival, actual: Arrival?, end: Moment, last: Moment) -> Verdict? {
  if predicted is :already { return none }
  happened = actual else return :misdated
  match (predicted, happened) {
    (:clear, :at(time) | :unknown(_, some(time))) if time <= end => :missed
    (:clear, :unknown(earliest, _)) if earliest <= end => :unknown
    (:clear, _) => none
    (:unknown(_, _), _) | (_, :unknown(_, _)) => :unknown
    (:at(due), :at(time)) => :error(due - time)
    (:at(due), :clear) => if due <= last { :false_alarm } else { :not_covered }
    (:already, _) | (_, :already) => panic("an actual arrival is a time, even if it's at once")
  }
}
