import ./helpers { hour }

// The forecast ends at hour 24, and the record at hour 12 unless it's given.
fn judged(predicted: Arrival, actual: Arrival?, last: Int = 12) -> Verdict? {
  judge(predicted, actual, hour(24), hour(last))
}

test "a town that's already inside has no row, even with no record" {
  expect judged(:already, none) is none
  expect judged(:already, each(Arrival.clear, Arrival.at(hour(0)), Arrival.unknown(hour(1), none)))
    is none
}

expect judged(each(Arrival.clear, Arrival.at(hour(1)), Arrival.unknown(hour(1), none)), none)
  == :misdated

test "a prediction of none is judged through the forecast's last minute, and no further" {
  after = hour(24) + 1m
  expect judged(:clear, :at(hour(24)), 48) == :missed
  expect judged(:clear, :unknown(hour(1), hour(24)), 48) == :missed
  expect judged(:clear, :unknown(hour(24), after), 48) == :unknown
  expect judged(:clear, :unknown(hour(24), none), 48) == :unknown
  expect judged(:clear, :at(after), 48) is none
  expect judged(:clear, :unknown(after, none), 48) is none
  expect judged(:clear, :clear, 48) is none
}

expect judged(:unknown(hour(1), hour(2)), each(Arrival.clear, Arrival.at(hour(2)))) == :unknown
expect judged(:at(hour(2)), :unknown(hour(1), hour(2))) == :unknown
expect judged(:at(hour(5)), :at(hour(3))) == :error(2h)
expect judged(:at(hour(5)), :at(hour(30)), 48) == :error(-25h)
expect judged(:at(hour(12)), :clear) == :false_alarm
expect judged(:at(hour(12) + 1m), :clear) == :not_covered
