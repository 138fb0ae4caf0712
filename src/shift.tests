import ./helpers { hour }

fn shifted(earlier: Prediction, later: Prediction) -> Shift? {
  between(earlier, later, hour(6), hour(30))
}

expect shifted(:at(hour(20)), :at(hour(18))) == :moved(-2h)
expect shifted(:at(hour(each(6, 30))), :clear) == :dropped
expect shifted(:at(hour(each(5, 31))), :clear) == :not_covered
expect shifted(:at(hour(20)), :unknown(hour(20), none)) == :unknown
expect shifted(each(Prediction.clear, Prediction.already), :at(hour(9))) == :new
expect shifted(each(Prediction.clear, Prediction.at(hour(9))), :already) == :arrived
expect shifted(:already, :already) == :ongoing
expect shifted(:already, :clear) == :ended
expect shifted(:clear, :clear) is none
