// Decides how a town's predicted arrival moved from each of a storm's advisories to the next.
import ./advisory { Advisory, Strength }
import ./arrival { Prediction }
import ./dates
import ./stays { Lasting }
import ./towns { Town }

pub type Shift =
  | first            // The storm has no earlier advisory.
  | moved(Duration)  // Positive is later.
  | new              // The earlier forecast had no arrival ahead.
  | dropped          // The later forecast covers the time that was predicted, and has no winds.
  // The later forecast has no winds, but says nothing of the time that was predicted.
  | not_covered
  | arrived
  | ongoing
  | ended
  | unknown
  | misdated  // The date of one of the two forecasts is in doubt.

// One row of the table.
pub data Change { shift: Shift, predicted: Prediction }

// The shift that one of a storm's advisories should have, if it should have a row.
spec fn due(
  storm: [Advisory],
  at: Int,
  town: Town,
  strength: Strength,
  lasting: Lasting,
) -> Shift? {
  require 0 <= at < storm.size

  // Where the dates run backward, nobody is given a shift to or from either of the two advisories.
  claim every second in 1..storm.size {
    if dates.runs_backward(storm, second) and at > 0 and second - 1 <= at <= second + 1 {
      result is none | some(:misdated)
    }
  }

  now = arrival.predicted(storm[at], town, strength, lasting)
  if at == 0 {
    return if now is :clear { none } else { :first }
  }

  was = arrival.predicted(storm[at - 1], town, strength, lasting)
  if any near in at - 1..at + 2 { dates.runs_backward(storm, near) } {
    return if was is :clear and now is :clear { none } else { :misdated }
  }

  between(was, now, storm[at].issued, storm[at].end())
}

// Returns what changed with each of the storm's advisories, or none if it gets no row.
pub fn changes(
  storm: [Advisory],
  town: Town,
  strength: Strength,
  lasting: Lasting,
) -> List<Change?> {
  claim result.size == storm.size
  claim every at, forecast in storm {
    result[at]?.shift == due(storm, at, town, strength, lasting)
      and if result[at] is some(change) {
        change.predicted == arrival.predicted(forecast, town, strength, lasting)
      }
  }

  predictions = storm.map(forecast => arrival.predicted(forecast, town, strength, lasting))
  List.filled_by(storm.size, at => {
    Change { shift: try decide(storm, predictions, at), predicted: predictions[at] }
  })
}

fn decide(storm: [Advisory], predictions: [Prediction], at: Int) -> Shift? {
  require 0 <= at < storm.size, predictions.size == storm.size

  now = predictions[at]
  if at == 0 {
    return if now is :clear { none } else { :first }
  }

  shift = try between(predictions[at - 1], now, storm[at].issued, storm[at].end())
  if dates.is_in_doubt(storm, at - 1) or dates.is_in_doubt(storm, at) { :misdated } else { shift }
}

// The later forecast runs from `start` through `end`. There's no shift if the town stays clear.
pub fn between(earlier: Prediction, later: Prediction, start: Moment, end: Moment) -> Shift? {
  claim (result is some(:moved(_))) == (earlier is :at(_) and later is :at(_))
  claim if result is some(:moved(by)) {
    earlier is :at(was) and later is :at(now) and by == now - was
  }

  // An unknown arrival never makes a threat look new, dropped or over.
  claim (result == :unknown) == (earlier is :unknown(_, _) or later is :unknown(_, _))

  // A threat is only called off by a forecast that covers its time, and it never just vanishes.
  claim (result == :dropped) == (earlier is :at(was) and later is :clear and start <= was <= end)
  claim (result == :not_covered)
    == (earlier is :at(was) and later is :clear and not (start <= was <= end))
  claim (result == :ended) == (earlier is :already and later is :clear)
  claim (result is none) == (earlier is :clear and later is :clear)

  // Sound dates are never blamed, and a later advisory is never called the first.
  claim result is not some(:misdated | :first)

  match (earlier, later) {
    (:unknown(_, _), _) | (_, :unknown(_, _)) => :unknown
    (:at(was), :at(now)) => :moved(now - was)
    (:at(was), :clear) => if start <= was <= end { :dropped } else { :not_covered }
    (:clear | :already, :at(_)) => :new
    (:clear | :at(_), :already) => :arrived
    (:already, :already) => :ongoing
    (:already, :clear) => :ended
    (:clear, :clear) => none
  }
}
