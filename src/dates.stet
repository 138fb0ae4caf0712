// Finds where a storm's dates run backward. Each list here is of kept advisories, sorted by storm
// and number.
import ./advisory { Advisory }

// There's an advisory at this position, and it's dated before its storm's previous one.
pub spec fn runs_backward(kept: [Advisory], at: Int) -> Bool {
  0 < at < kept.size
    and kept[at].storm == kept[at - 1].storm
    and kept[at].issued < kept[at - 1].issued
}

pub spec fn are_in_order(kept: [Advisory]) -> Bool {
  every at in 1..kept.size { not runs_backward(kept, at) }
}

pub fn is_misdated(kept: [Advisory], at: Int) -> Bool {
  require 0 <= at < kept.size
  claim result == runs_backward(kept, at)

  previous = kept.get(at - 1) else return false
  previous.storm == kept[at].storm and previous.issued > kept[at].issued
}

// Nothing says which of two dates is wrong, so the one before a misdated advisory is in doubt too.
pub fn is_in_doubt(kept: [Advisory], at: Int) -> Bool {
  require 0 <= at < kept.size

  is_misdated(kept, at) or (at + 1 < kept.size and is_misdated(kept, at + 1))
}
