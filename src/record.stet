// What happened to a town, going by the hour-0 points of a storm's advisories. Each `storm` here is
// one storm's kept advisories, sorted by number.
import ./advisory { Advisory, Strength }
import ./arrival { Arrival }
import ./dates
import ./exposure { Spell }
import ./towns { Town }
import ./track { Leg }

const longest_move = 24h

// Returns the minutes that are known from this advisory's time on. If the storm can't be followed
// to the next advisory, that's just one.
fn leg_from(storm: [Advisory], at: Int) -> Leg {
  require 0 <= at < storm.size

  from = storm[at].points[0]
  if storm.get(at + 1) is some(next) and next.number == storm[at].number + 1 {
    apart = next.issued - storm[at].issued
    if 1m <= apart <= longest_move { return Leg { from, to: next.points[0], minutes: apart / 1m } }
  }

  Leg { from, to: from, minutes: 1 }
}

// Divides the whole record into spells, for winds of at least `strength`.
pub fn spells(storm: [Advisory], town: Town, strength: Strength) -> List<Spell> {
  var found = List<Spell>()
  for at, forecast in storm {
    start = forecast.issued
    end: Moment = if storm.get(at + 1) is some(next) { next.issued } else { start + 1m }

    // Of the advisories that share a time, the last one holds from that minute.
    if start == end { continue }
    leg = leg_from(storm, at)
    exposure.add_leg(edit found, start, leg, town, strength)
    gap = start + 1m * leg.minutes
    if gap < end {
      exposure.add_spell(edit found, Spell { exposure: :unknown, first: gap, last: end - 1m })
    }
  }

  found
}

// The two kinds of spell are kept apart, so that a binary search finds the next of each. A scan
// would cross much of the record for every advisory.
pub type Record { inside: List<Spell>, unknown: List<Spell> }

// A storm with a misdated advisory has no record.
pub fn of(storm: [Advisory], town: Town, strength: Strength) -> Record? {
  require storm.size > 0

  for at in 1..storm.size {
    if dates.is_misdated(storm, at) { return none }
  }

  all = spells(storm, town, strength)
  Record {
    inside: all.filter(spell => spell.exposure is :inside),
    unknown: all.filter(spell => spell.exposure is :unknown),
  }
}

// The winds' actual arrival, from this minute on. It's a time even if they're there at once.
pub fn Record.arrival(self, from: Moment) -> Arrival {
  match (first_minute(@unknown, from), first_minute(@inside, from)) {
    (none, none) => :clear
    (none, some(time)) => :at(time)
    (some(doubt), none) => :unknown(doubt, none)
    (some(doubt), some(time)) => if time < doubt { :at(time) } else { :unknown(doubt, time) }
  }
}

// Returns the first minute in any of these spells, from this one on.
fn first_minute(among: [Spell], from: Moment) -> Moment? {
  spell = try among.get(among.partition_point(each => each.last < from))
  max(spell.first, from)
}
