// When an advisory has the winds reaching a town.
import ./advisory { Advisory, Quarter, Strength }
import ./exposure { Spell }
import ./globe
import ./stays { Lasting }
import ./towns { Town }
import ./track

// The arrival that one advisory predicts. `record.Actual` is the one that happened.
pub type Prediction =
  | clear    // The town is outside for the whole forecast, apart from any brushes.
  | already  // It's inside at hour 0, so the winds came at some earlier time.
  | at(Moment)
  | unknown(earliest: Moment, latest: Moment?)  // With no latest, they may not come at all.

// Someone who reads this prediction would take the town to be calm at this moment.
spec fn implies_calm(prediction: Prediction, moment: Moment) -> Bool {
  match prediction {
    :clear => true
    :already => false
    :at(earliest) | :unknown(earliest, _) => moment < earliest
  }
}

pub fn predicted(
  forecast: Advisory,
  town: Town,
  strength: Strength,
  lasting: Lasting,
) -> Prediction {
  // If every stay counts, the town is outside the winds until its arrival, and the distances that
  // say so are known.
  claim every leg in track.legs(forecast) {
    every minute in 0..leg.minutes {
      if lasting == 1
          and globe.keeps_pace(leg, town)
          and implies_calm(result, forecast.time_of(leg.from) + 1m * minute) {
        exposure.seen(leg, minute, town, strength) is :outside and every quarter: Quarter {
          if globe.offset_of(town, leg.center(minute)).is_in(quarter) {
            leg.edge(minute, strength, quarter) is :known(_, _)
          }
        }
      }
    }
  }

  // At its arrival time, it's inside.
  claim every leg in track.legs(forecast) {
    every minute in 0..leg.minutes {
      if globe.keeps_pace(leg, town) and result == :at(forecast.time_of(leg.from) + 1m * minute) {
        exposure.seen(leg, minute, town, strength) is :inside
      }
    }
  }

  // It's never given as earlier or as less certain than the spells have it.
  spec spells = exposure.spells(forecast, town, strength)
  claim (result is :already) == (spells[0].exposure is :inside)
  claim if result is :at(time) { exposure.says(spells, time, :inside) }
  claim if result is :unknown(earliest, _) {
    exposure.says(spells, earliest, :unknown)
      or (lasting > 1 and exposure.says(spells, earliest, :inside))
  }

  claim if result is :unknown(_, some(latest)) { exposure.says(spells, latest, :inside) }

  // Only calm and brushes come before the arrival.
  claim every at, spell in spells {
    if implies_calm(result, spell.first) {
      spell.exposure is :outside or stays.cannot_count(spells, at, lasting)
    }
  }

  // It's never later than an unknown spell, or than the start of a stay that's long enough.
  claim every spell in spells {
    if spell.exposure is :unknown
        or (spell.exposure is :inside and spell.last - spell.first >= 1m * (lasting - 1)) {
      not implies_calm(result, spell.first)
    }
  }

  // No brush is given as an arrival, and a stay that counts is never given as unknown.
  claim if result is :at(time) {
    any at, spell in spells {
      spell.first == time and stays.must_count(spells, at, lasting)
    }
  }

  claim if result is :unknown(earliest, _) {
    any at, spell in spells {
      spell.first == earliest
        and spell.exposure is not :outside
        and not stays.must_count(spells, at, lasting)
        and not stays.cannot_count(spells, at, lasting)
    }
  }

  // An unknown arrival's latest time starts the first stay that counts.
  claim if result is :unknown(_, latest) {
    every at, spell in spells {
      if stays.must_count(spells, at, lasting) { latest is some(time) and time <= spell.first }
    }
  }

  claim if result is :unknown(_, some(latest)) {
    any at, spell in spells {
      spell.first == latest and stays.must_count(spells, at, lasting)
    }
  }

  claim if lasting == 1 { result == of(spells) }

  of(stays.weighed(exposure.spells(forecast, town, strength), lasting))
}

fn of(spells: [Spell]) -> Prediction {
  // A town is only clear if it's known to be outside throughout.
  claim (result is :clear) == spells.all(spell => spell.exposure is :outside)

  // A time is only given if the town is known to be outside until then, and inside then.
  claim if result is :at(time) {
    any at in 1..spells.size {
      spells[at].exposure is :inside
        and spells[at].first == time
        and every before in 0..at { spells[before].exposure is :outside }
    }
  }

  claim (result is :already) == (spells.first()?.exposure == :inside)

  // It's only unknown if an unknown spell comes first, and then it's possible from that one's
  // start.
  claim if result is :unknown(earliest, _) {
    any at in 0..spells.size {
      spells[at].exposure is :unknown
        and spells[at].first == earliest
        and every before in 0..at { spells[before].exposure is :outside }
    }
  }

  // Its latest time is when the town is first known to be inside, if it ever is.
  claim if result is :unknown(_, latest) {
    every spell in spells {
      if spell.exposure is :inside { latest is not none }
    }
  }

  claim if result is :unknown(_, some(latest)) {
    any at, spell in spells {
      spell.exposure is :inside
        and spell.first == latest
        and every before in 0..at { spells[before].exposure is not :inside }
    }
  }

  at = spells.find_where(spell => spell.exposure is not :outside) else return :clear
  if spells[at].exposure is :unknown {
    return :unknown(spells[at].first, spells.first_where(spell => spell.exposure is :inside)?.first)
  }

  if at == 0 { :already } else { :at(spells[at].first) }
}
