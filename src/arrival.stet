// When an advisory has the winds reaching a town, and how that moved since the one before.
import ./exposure { Spell }

pub type Arrival =
  | clear    // The town is outside for the whole forecast.
  | already  // It's inside at hour 0, so the winds came at some earlier time.
  | at(Moment)
  | unknown(earliest: Moment, latest: Moment?)  // With no latest, they may not come at all.

pub fn of(spells: [Spell]) -> Arrival {
  // A town is only clear if it's known to be outside throughout.
  claim (result is :clear) == spells.all(spell => spell.exposure is :outside)

  // A time is only given if the town is known to be outside until then, and inside then.
  claim if result is :at(time) {
    any at in 1..spells.size {
      spells[at].exposure is :inside
        and spells[at].first == time
        and every before in 0..at { spells[before].exposure is :outside }
    }
  }

  at = spells.find_where(spell => spell.exposure is not :outside) else return :clear
  if spells[at].exposure is :unknown {
    return :unknown(spells[at].first, spells.first_where(spell => spell.exposure is :inside)?.first)
  }

  if at == 0 { :already } else { :at(spells[at].first) }
}

pub type Shift =
  | moved(Duration)  // Positive is later.
  | new              // The earlier forecast had no arrival ahead.
  | dropped          // The later forecast covers the time that was predicted, and has no winds.
  // The later forecast has no winds, but says nothing of the time that was predicted.
  | not_covered
  | arrived
  | ongoing
  | ended
  | still_clear
  | unknown

// The later forecast runs from `start` through `end`.
pub fn shift(earlier: Arrival, later: Arrival, start: Moment, end: Moment) -> Shift {
  claim (result is :moved(_)) == (earlier is :at(_) and later is :at(_))
  claim if result is :moved(by) {
    earlier is :at(was) and later is :at(now) and by == now - was
  }

  // An unknown arrival never makes a threat look new, dropped or over.
  claim (result is :unknown) == (earlier is :unknown(_, _) or later is :unknown(_, _))

  match (earlier, later) {
    (:unknown(_, _), _) | (_, :unknown(_, _)) => :unknown
    (:at(was), :at(now)) => :moved(now - was)
    (:at(was), :clear) => if start <= was <= end { :dropped } else { :not_covered }
    (:clear | :already, :at(_)) => :new
    (:clear | :at(_), :already) => :arrived
    (:already, :already) => :ongoing
    (:already, :clear) => :ended
    (:clear, :clear) => :still_clear
  }
}
