expect of([]) == Tally { timed: 0, mean_minutes: none, missed: 0, false_alarms: 0, unjudged: 0 }

expect of([:unknown, :missed, :error(0s), :not_covered, :false_alarm, :misdated, :missed])
  == Tally { timed: 1, mean_minutes: 0, missed: 2, false_alarms: 1, unjudged: 3 }

fn mean_of(errors: [Duration]) -> Int? { of(errors.map(by => Verdict.error(by))).mean_minutes }

test "early and late errors don't cancel, and only halves and above round up" {
  expect mean_of([2h, -2h]) == 120
  expect mean_of([0m, -1m]) == 1
  expect mean_of([2m, 3m]) == 3
  expect mean_of([0m, 0m, 1m]) == 0
  expect mean_of([0m, 1m, 1m]) == 1
}
