import ./advisory { Advisory }
import ./archive

// Returns an advisory with these points, whose hour 0 is the epoch.
pub fn forecast_of(points: Str) -> Advisory {
  archive.decode("CYCLONE 197001 001 1970010100 {points} =").advisories[0]
}
