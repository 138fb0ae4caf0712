import ./helpers { hour }

// The forecast ends at hour 24, and the record at hour 12 unless it's given.
fn judged(predicted: Prediction, actual: Actual, last: Int = 12) -> Verdict? {
  judge(predicted, actual, hour(24), hour(last))
}

test "a town that's already inside has no row, even with no record" {
  expect judged(:already, :no_record) is none
  expect judged(:already, each(Actual.not_yet, Actual.at(hour(0)), Actual.unknown(hour(1), none)))
    is none
}

expect judged(
  each(Prediction.clear, Prediction.at(hour(1)), Prediction.unknown(hour(1), none)),
  :no_record,
) == :misdated

test "a prediction of none is judged through the forecast's last minute, and no further" {
  after = hour(24) + 1m
  expect judged(:clear, :at(hour(24)), 48) == :missed
  expect judged(:clear, :unknown(hour(1), hour(24)), 48) == :missed
  expect judged(:clear, :unknown(hour(24), after), 48) == :unknown
  expect judged(:clear, :unknown(hour(24), none), 48) == :unknown
  expect judged(:clear, :at(after), 48) is none
  expect judged(:clear, :unknown(after, none), 48) is none
  expect judged(:clear, :not_yet, 48) is none
}

expect judged(:unknown(hour(1), hour(2)), each(Actual.not_yet, Actual.at(hour(2)))) == :unknown
expect judged(:at(hour(2)), :unknown(hour(1), hour(2))) == :unknown
expect judged(:at(hour(5)), :at(hour(3))) == :error(2h)
expect judged(:at(hour(5)), :at(hour(30)), 48) == :error(-25h)
expect judged(:at(hour(12)), :not_yet) == :false_alarm
expect judged(:at(hour(12) + 1m), :not_yet) == :not_covered
