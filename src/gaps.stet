// Finds the numbers that a storm's advisories skip.
import ./advisory { Advisory, Number, Storm }
import ./archive

// An unbroken run of missing numbers.
pub data Gap { storm: Storm, first: Number, last: Number }

spec fn is_kept(kept: [Advisory], storm: Int, number: Int) -> Bool {
  any forecast in kept { forecast.storm == storm and forecast.number == number }
}

// Every storm's advisories run from 001 with no gap.
pub spec fn are_complete(kept: [Advisory]) -> Bool {
  every forecast in kept {
    every number in 1..forecast.number { is_kept(kept, forecast.storm, number) }
  }
}

// None of its numbers was kept, but those on both sides were, unless it starts at 001.
spec fn is_gap(kept: [Advisory], gap: Gap) -> Bool {
  gap.first <= gap.last
    and (gap.first == 1 or is_kept(kept, gap.storm, gap.first - 1))
    and is_kept(kept, gap.storm, gap.last + 1)
    and not any forecast in kept {
      forecast.storm == gap.storm and gap.first <= forecast.number <= gap.last
    }
}

pub fn find(kept: [Advisory]) -> List<Gap> {
  claim if result.is_empty() { are_complete(kept) }
  claim if archive.is_in_order(kept) {
    every gap: Gap { result.has(gap) == is_gap(kept, gap) }
  }

  var found = List<Gap>()
  for at, forecast in kept {
    storm = forecast.storm
    due = if kept.get(at - 1) is some(previous) and previous.storm == storm {
      previous.number + 1
    } else {
      1
    }

    if forecast.number > due {
      found.push(Gap { storm, first: due, last: forecast.number - 1 })
    }
  }

  found
}
