// Finds the numbers that a storm's advisories skip.
import ./advisory { Advisory }

spec fn is_kept(kept: [Advisory], storm: Int, number: Int) -> Bool {
  any forecast in kept { forecast.storm == storm and forecast.number == number }
}

// Every storm's advisories run from 001 with no gap.
pub spec fn are_complete(kept: [Advisory]) -> Bool {
  every forecast in kept {
    every number in 1..forecast.number { is_kept(kept, forecast.storm, number) }
  }
}
