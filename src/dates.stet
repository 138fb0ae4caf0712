// Finds where a storm's dates run backward. Each list here is of kept advisories, sorted by storm
// and number.
import ./advisory { Advisory }

// There's an advisory at this position, and it's dated before its storm's previous one.
pub spec fn runs_backward(kept: [Advisory], at: Int) -> Bool {
  0 < at < kept.size
    and kept[at].storm == kept[at - 1].storm
    and kept[at].issued < kept[at - 1].issued
}
