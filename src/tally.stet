// Sums up verdicts.
import ./verdict { Verdict }

pub data Tally { timed: Int, mean_minutes: Int?, missed: Int, false_alarms: Int, unjudged: Int }

spec fn minutes_off(judged: Verdict) -> Int {
  if judged is :error(by) { by.abs() / 1m } else { 0 }
}

pub fn of(verdicts: [Verdict]) -> Tally {
  // Each verdict is counted once, in its own column.
  claim result.timed + result.missed + result.false_alarms + result.unjudged == verdicts.size
  claim result.timed == verdicts.count(each => each is :error(_))
  claim result.missed == verdicts.count(each => each is :missed)
  claim result.false_alarms == verdicts.count(each => each is :false_alarm)

  // The mean is the nearest whole minute, and a half rounds up.
  claim (result.mean_minutes is none) == (result.timed == 0)
  claim if result.mean_minutes is some(mean) {
    (2 * mean - 1) * result.timed <= 2 * verdicts.sum(minutes_off) < (2 * mean + 1) * result.timed
  }

  var timed = 0, minutes = 0, missed = 0, false_alarms = 0, unjudged = 0
  for each in verdicts {
    match each {
      :error(by) => {
        timed += 1
        minutes += by.abs() / 1m
      }
      :missed => missed += 1
      :false_alarm => false_alarms += 1
      :not_covered | :unknown | :misdated => unjudged += 1
    }
  }

  mean_minutes = if timed == 0 { none } else { (2 * minutes + timed) / (2 * timed) }
  Tally { timed, mean_minutes, missed, false_alarms, unjudged }
}
