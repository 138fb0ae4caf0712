// Tells the stays in the winds that count from the brief brushes. Each `spells` here is one whole
// forecast's, so a stay is a spell that's inside.
import ./exposure { Exposure, Spell }

// The fewest minutes that a stay has to last.
pub type Lasting = Int where 1 <= it <= 1440, "must be from 1 to 1440"

pub const every_stay_counts: Lasting = 1

spec fn is_forecast(spells: [Spell]) -> Bool {
  spells.size > 0
    and exposure.is_timeline(spells, spells[0].first, spells[spells.size - 1].last + 1m)
}

// The town may be inside throughout the spells `from` through `to`, and that stay would count.
pub spec fn may_count(spells: [Spell], from: Int, to: Int, lasting: Lasting) -> Bool {
  0 <= from <= to < spells.size
    and (every at in from..=to { spells[at].exposure is not :outside })
    and (from == 0
      or to == spells.size - 1
      or (spells[to].last - spells[from].first) / 1m + 1 >= lasting)
}

// This spell is a stay, which counts however the unknown minutes go.
pub spec fn must_count(spells: [Spell], at: Int, lasting: Lasting) -> Bool {
  may_count(spells, at, at, lasting) and spells[at].exposure is :inside
}

// This spell is a stay, which doesn't count however the unknown minutes go.
pub spec fn cannot_count(spells: [Spell], at: Int, lasting: Lasting) -> Bool {
  0 <= at < spells.size and spells[at].exposure is :inside and every from in 0..=at {
    every to in at..spells.size { not may_count(spells, from, to, lasting) }
  }
}

// A stay at either end of the forecast counts, since it may go on beyond it.
pub fn counts(spells: [Spell], at: Int, lasting: Lasting) -> Bool {
  require 0 <= at < spells.size
  claim if is_forecast(spells) { result == must_count(spells, at, lasting) }

  spell = spells[at]
  spell.exposure is :inside
    and (at == 0 or at == spells.size - 1 or spell.last + 1m - spell.first >= 1m * lasting)
}

// A stay may go on through unknown minutes, so it's only a brush if the known calm on both sides
// leaves it no room to count. One that neither counts nor is a brush is in doubt.
pub fn is_brush(spells: [Spell], at: Int, lasting: Lasting) -> Bool {
  require 0 <= at < spells.size
  claim if is_forecast(spells) { result == cannot_count(spells, at, lasting) }

  if spells[at].exposure is not :inside or counts(spells, at, lasting) { return false }
  before = spells[..at].last_where(spell => spell.exposure is :outside) else return false
  after = spells[at + 1..].first_where(spell => spell.exposure is :outside) else return false
  after.first - (before.last + 1m) < 1m * lasting
}

// Returns the spells as they bear on an arrival. A brush is as good as outside, and whether the
// winds arrive with a stay in doubt is unknown.
pub fn weighed(spells: [Spell], lasting: Lasting) -> List<Spell> {
  claim result.size == spells.size
  claim if is_forecast(spells) {
    every at, spell in spells {
      result[at].first == spell.first
        and (result[at].exposure is :inside) == must_count(spells, at, lasting)
        and (result[at].exposure is :outside)
          == (spell.exposure is :outside or cannot_count(spells, at, lasting))
    }
  }

  claim if is_forecast(spells) and lasting == 1 { result == spells }

  List.filled_by(spells.size, at => Spell { ..spells[at], exposure: weight(spells, at, lasting) })
}

fn weight(spells: [Spell], at: Int, lasting: Lasting) -> Exposure {
  require 0 <= at < spells.size

  if counts(spells, at, lasting) { return :inside }
  if spells[at].exposure is :outside or is_brush(spells, at, lasting) { :outside } else { :unknown }
}
