// What happened to a town, going by the hour-0 points of a storm's advisories. Each `storm` here is
// one storm's kept advisories, sorted by number.
import ./advisory { Advisory, Strength }
import ./dates
import ./exposure { Exposure, Spell, agrees, is_timeline, says }
import ./towns { Town }
import ./track { Leg }

const longest_move = 24h

// FORMAT.md only has whole hours, but an Advisory's type allows any time.
pub fn is_one_storm(storm: [Advisory]) -> Bool {
  storm.size > 0
    and storm.all(each => each.storm == storm[0].storm and each.issued.micros() % 1m.micros() == 0)
}

// The storm moves on from this advisory's point to the next one's.
spec fn moves_on(storm: [Advisory], at: Int) -> Bool {
  0 <= at < storm.size - 1
    and storm[at + 1].number - storm[at].number == 1
    and 0s < storm[at + 1].issued - storm[at].issued <= 24h
}

// No later advisory shares this one's time.
spec fn holds(storm: [Advisory], at: Int) -> Bool {
  require 0 <= at < storm.size

  at == storm.size - 1 or storm[at].issued < storm[at + 1].issued
}

// Every minute strictly between the two times is unknown.
spec fn is_gap(spells: [Spell], after: Moment, before: Moment) -> Bool {
  every moment: Moment {
    if after + 1m <= moment <= before - 1m { says(spells, moment, :unknown) }
  }
}

// Returns the minutes that are known from this advisory's time on. If the storm can't be followed
// to the next advisory, that's just one.
fn leg_from(storm: [Advisory], at: Int) -> Leg {
  require 0 <= at < storm.size
  claim result.from == storm[at].points[0]
  claim if is_one_storm(storm) and moves_on(storm, at) {
    result.to == storm[at + 1].points[0]
      and storm[at].issued + 1m * result.minutes == storm[at + 1].issued
  }

  claim if not moves_on(storm, at) { result.minutes == 1 }

  from = storm[at].points[0]
  if storm.get(at + 1) is some(next) and next.number == storm[at].number + 1 {
    apart = next.issued - storm[at].issued
    if 1m <= apart <= longest_move { return Leg { from, to: next.points[0], minutes: apart / 1m } }
  }

  Leg { from, to: from, minutes: 1 }
}

// Divides the whole record into spells, for winds of at least `strength`.
pub fn spells(storm: [Advisory], town: Town, strength: Strength) -> List<Spell> {
  require is_one_storm(storm),
    every at in 1..storm.size { storm[at - 1].issued <= storm[at].issued }
  claim is_timeline(result, storm[0].issued, storm[storm.size - 1].issued + 1m)

  // Each minute has what a look at the storm would find, unless it can't be followed there.
  claim every at, forecast in storm {
    leg = leg_from(storm, at)
    if holds(storm, at) {
      agrees(result, forecast.issued, leg, leg.minutes, town, strength)
    }
  }

  claim every at in 1..storm.size {
    if not moves_on(storm, at - 1) { is_gap(result, storm[at - 1].issued, storm[at].issued) }
  }

  var found = List<Spell>()
  for at, forecast in storm {
    invariant is_timeline(
      found,
      storm[0].issued,
      if at < storm.size { storm[at].issued } else { storm[storm.size - 1].issued + 1m },
    )
    invariant every past in 0..at {
      known = leg_from(storm, past)
      if holds(storm, past) {
        agrees(found, storm[past].issued, known, known.minutes, town, strength)
      }
    }

    invariant every past in 0..at {
      if past + 1 < storm.size and not moves_on(storm, past) {
        is_gap(found, storm[past].issued, storm[past + 1].issued)
      }
    }

    start = forecast.issued
    end: Moment = if storm.get(at + 1) is some(next) { next.issued } else { start + 1m }

    // Of the advisories that share a time, the last one holds from that minute.
    if start == end { continue }
    leg = leg_from(storm, at)
    exposure.add_leg(edit found, start, leg, town, strength)
    gap = start + 1m * leg.minutes
    if gap < end {
      exposure.add_spell(edit found, Spell { exposure: :unknown, first: gap, last: end - 1m })
    }
  }

  found
}

// The two kinds of spell are kept apart, so that a binary search finds the next of each. A scan
// would cross much of the record for every advisory.
pub type Record { inside: List<Spell>, unknown: List<Spell> }
  claim are_apart(@inside), are_apart(@unknown)

spec fn are_apart(spells: [Spell]) -> Bool {
  every at, spell in spells {
    spell.first <= spell.last and every before in 0..at { spells[before].last < spell.first }
  }
}

// It has just the spells among these that are inside or unknown.
pub spec fn Record.is_of(self, spells: [Spell]) -> Bool {
  every spell: Spell {
    @inside.has(spell) == (spells.has(spell) and spell.exposure is :inside)
      and @unknown.has(spell) == (spells.has(spell) and spell.exposure is :unknown)
  }
}

// Some minute from `from` through `through` has this exposure.
pub spec fn meets(spells: [Spell], exposure: Exposure, from: Moment, through: Moment) -> Bool {
  any spell in spells {
    spell.exposure == exposure and max(spell.first, from) <= min(spell.last, through)
  }
}

// `time` is the first minute with this exposure from `from` on, and is none if there's no such
// minute.
spec fn is_first(spells: [Spell], exposure: Exposure, from: Moment, time: Moment?) -> Bool {
  (if time is some(first) { from <= first and says(spells, first, exposure) })
    and every spell in spells {
      if spell.exposure == exposure and from <= spell.last {
        time is some(first) and first <= max(spell.first, from)
      }
    }
}

// The town is outside at each of the spells' minutes from `from` on, up to any `until`.
pub spec fn is_calm(spells: [Spell], from: Moment, until: Moment?) -> Bool {
  every spell in spells {
    if from <= spell.last and spell.exposure is not :outside {
      until is some(end) and end <= max(spell.first, from)
    }
  }
}

// When the winds really reached a town, from some minute on. Unlike a prediction, it's a time even
// if they were there at once.
pub type Actual =
  | not_yet  // The town is outside until the record ends.
  | at(Moment)
  | unknown(earliest: Moment, latest: Moment?)  // With no latest, they may not have come at all.
  | no_record                                   // One of the storm's advisories is misdated.

pub spec fn is_actual(actual: Actual, spells: [Spell], from: Moment) -> Bool {
  match actual {
    :not_yet => is_calm(spells, from, none)
    :at(time) => is_calm(spells, from, time) and is_first(spells, :inside, from, time)
    :unknown(earliest, latest) => is_calm(spells, from, earliest)
      and is_first(spells, :unknown, from, earliest)
      and is_first(spells, :inside, from, latest)
    :no_record => false
  }
}

// A storm with a misdated advisory has no record.
pub fn of(storm: [Advisory], town: Town, strength: Strength) -> Record? {
  require is_one_storm(storm)
  claim (result is not none) == dates.are_in_order(storm)
  claim if result is some(found) { found.is_of(spells(storm, town, strength)) }

  for at in 1..storm.size {
    if dates.is_misdated(storm, at) { return none }
  }

  all = spells(storm, town, strength)
  Record {
    inside: all.filter(spell => spell.exposure is :inside),
    unknown: all.filter(spell => spell.exposure is :unknown),
  }
}

pub fn Record.arrival(self, from: Moment) -> Actual {
  claim result is not :no_record
  claim every all: List<Spell> {
    if @is_of(all) { is_actual(result, all, from) }
  }

  match (first_minute(@unknown, from), first_minute(@inside, from)) {
    (none, none) => :not_yet
    (none, some(time)) => :at(time)
    (some(doubt), none) => :unknown(doubt, none)
    (some(doubt), some(time)) => if time < doubt { :at(time) } else { :unknown(doubt, time) }
  }
}

// Returns the first minute in any of these spells, from this one on.
fn first_minute(among: [Spell], from: Moment) -> Moment? {
  proved require are_apart(among)
  claim if result is some(first) {
    from <= first and any spell in among { spell.first <= first <= spell.last }
  }

  claim every spell in among {
    if from <= spell.last { result is some(first) and first <= max(spell.first, from) }
  }

  spell = try among.get(among.partition_point(each => each.last < from))
  max(spell.first, from)
}
