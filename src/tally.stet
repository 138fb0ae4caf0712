// Sums up verdicts.
import ./verdict { Verdict }

pub data Tally { timed: Int, mean_error: Duration?, missed: Int, false_alarms: Int, unjudged: Int }

pub fn of(verdicts: [Verdict]) -> Tally {
  var timed = 0, minutes = 0, missed = 0, false_alarms = 0, unjudged = 0
  for each in verdicts {
    match each {
      :error(by) => {
        timed += 1
        minutes += by.abs() / 1m
      }
      :missed => missed += 1
      :false_alarm => false_alarms += 1
      :not_covered | :unknown | :misdated => unjudged += 1
    }
  }

  mean_error = if timed == 0 { none } else { 1m * ((2 * minutes + timed) / (2 * timed)) }
  Tally { timed, mean_error, missed, false_alarms, unjudged }
}
