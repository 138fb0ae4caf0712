import ./advisory { Advisory, Distance, Reach, Winds }
import ./archive
import ./exposure { Exposure, Spell }
import ./old_reader { Answer }

// These count from the epoch.
pub fn hour(count: Int) -> Moment { Moment.epoch() + 1h * count }
pub fn minute(count: Int) -> Moment { Moment.epoch() + 1m * count }

pub fn stet_answer(text: [u8]) -> Answer { Answer.of(archive.decode(text)) }

// Returns an advisory with these points, whose hour 0 is the epoch.
pub fn forecast_of(points: Str) -> Advisory {
  archive.decode("CYCLONE 197001 001 1970010100 {points} =").advisories[0]
}

pub fn winds_of(distances: [Distance]) -> Winds {
  var winds = advisory.all_omitted
  for slot, distance in distances { winds[slot] = Reach { distance, is_given: true } }
  winds
}

// The picture has a mark for each minute from the epoch: # is inside, ? unknown and . outside.
pub fn spells_of(picture: Str) -> List<Spell> {
  var spells = List<Spell>(), first = Moment.epoch()
  for run in picture.bytes.chunks_by(mark => mark) {
    exposure: Exposure = match run[0] {
      '#' => :inside
      '?' => :unknown
      else => :outside
    }

    spells.push(Spell { exposure, first, last: first + 1m * (run.size - 1) })
    first += 1m * run.size
  }

  spells
}

// The rule for --lasting, given whether a town is inside at each minute of a forecast.
pub fn is_in_counting_stay(inside: [Bool], minute: Int, lasting: Int) -> Bool {
  if not inside[minute] { return false }
  var first = minute, last = minute
  while inside.get(first - 1) == true { first -= 1 }
  while inside.get(last + 1) == true { last += 1 }
  first == 0 or last == inside.size - 1 or last - first + 1 >= lasting
}
