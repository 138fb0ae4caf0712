// Decodes a whole archive, and restores the distances that its advisories omit.
import ./advisory { Advisory, Distance, Point, Reach, Winds }
import ./code { Message, Rejection }

// The advisories are sorted by storm and number, and the rejections by line. `copies` has the
// advisories that were rejected as repeats. They're only there to be flagged.
pub data Archive { advisories: List<Advisory>, rejections: List<Rejection>, copies: List<Advisory> }

// An advisory that could be read, with nothing restored yet, and the line on which it starts.
type Entry { line: Int, coded: Advisory }

spec fn sorts_before(a: Advisory, b: Advisory) -> Bool {
  a.storm < b.storm or (a.storm == b.storm and a.number < b.number)
}

pub spec fn is_in_order(advisories: [Advisory]) -> Bool {
  every at, forecast in advisories {
    every before in 0..at { sorts_before(advisories[before], forecast) }
  }
}

spec fn follows(forecast: Advisory, previous: Advisory) -> Bool {
  previous.storm == forecast.storm and previous.number == forecast.number - 1
}

// `forecast` is `coded`, with each omitted distance filled in as FORMAT.md says. Hour 0 repeats the
// advisory that it follows if `archive` has that one, and is otherwise unknown.
spec fn is_decoded_from(forecast: Advisory, coded: Advisory, archive: [Advisory]) -> Bool {
  spec start = forecast.points[0].winds
  has_same_track(forecast.points, coded.points)
    and (forecast.storm, forecast.number, forecast.issued)
      == (coded.storm, coded.number, coded.issued)
    and (every at in 1..forecast.points.size {
      is_filled_in(forecast.points[at].winds, coded.points[at].winds, forecast.points[at - 1].winds)
    })
    and (every previous in archive {
      if follows(forecast, previous) {
        is_filled_in(start, coded.points[0].winds, previous.points[0].winds)
      }
    })
    and ((any previous in archive { follows(forecast, previous) })
      or is_filled_in(
        start,
        coded.points[0].winds,
        [Reach { distance: :unknown, is_given: false }; 12],
      ))
}

spec fn has_same_track(points: [Point], coded: [Point]) -> Bool {
  points.size == coded.size
    and every at, point in points { point == Point { ..coded[at], winds: point.winds } }
}

spec fn is_same_advisory(a: Advisory, b: Advisory) -> Bool {
  (a.storm, a.number) == (b.storm, b.number)
}

// The advisory is there to be checked for flags, whether it was kept or not.
spec fn has_decoded(coded: Advisory, advisories: [Advisory], copies: [Advisory]) -> Bool {
  (any forecast in advisories { is_decoded_from(forecast, coded, advisories) })
    or any forecast in copies { is_decoded_from(forecast, coded, advisories) }
}

spec fn is_accounted_for(line: Int, coded: Advisory, archive: Archive) -> Bool {
  archive.rejections.has(Rejection { line, problem: :repeated_advisory })
    or any forecast in archive.advisories { is_same_advisory(forecast, coded) }
}

// How many of the messages can be read as this advisory's storm and number.
spec fn times_sent(messages: [Message], coded: Advisory) -> Int {
  messages.count(message => message.read() returns other and is_same_advisory(other, coded))
}

spec fn times_read(readable: [Entry], coded: Advisory) -> Int {
  readable.count(entry => is_same_advisory(entry.coded, coded))
}

proof fn counts_both(readable: [Entry], coded: Advisory) {
  claim every at, entry in readable {
    every before in 0..at {
      if is_same_advisory(entry.coded, coded) and is_same_advisory(readable[before].coded, coded) {
        times_read(readable, coded) >= 2
      }
    }
  }
}

pub fn decode(text: [u8]) -> Archive {
  // No advisory is left out in silence.
  claim result.advisories.size + result.rejections.size == code.messages(text).size
  claim every message in code.messages(text) {
    if message.read() returns coded { is_accounted_for(message.line(), coded, result) }
  }

  claim every message in code.messages(text) {
    if message.read() returns coded { has_decoded(coded, result.advisories, result.copies) }
  }

  // Nor is a sound one rejected.
  claim every message in code.messages(text) {
    if message.read() returns coded and times_sent(code.messages(text), coded) == 1 {
      any forecast in result.advisories { is_same_advisory(forecast, coded) }
    }
  }

  // Each distance is one that the text gives for that storm, wind and quarter, or else unknown.
  claim is_in_order(result.advisories)
  claim every forecast in result.advisories {
    any message in code.messages(text) {
      message.read() returns coded and is_decoded_from(forecast, coded, result.advisories)
    }
  }

  var readable = List<Entry>(), rejections = List<Rejection>()
  messages = code.messages(text)
  for done, message in messages {
    invariant readable.size + rejections.size == done
    invariant every entry in readable {
      any source in messages { source.read() returns coded and coded == entry.coded }
    }

    invariant every source in messages[..done] {
      if source.read() returns coded { readable.has(Entry { line: source.line(), coded }) }
    }

    readable.push(Entry { line: message.line(), coded: message.read() }) catch rejection {
      rejections.push(rejection)
    }
  }

  readable.sort_by(entry => (entry.coded.storm, entry.coded.number))
  prove every coded: Advisory { times_read(readable, coded) == times_sent(messages, coded) }
  var archive = assemble(readable)
  prove every entry in readable {
    if times_read(readable, entry.coded) == 1 {
      any forecast in archive.advisories { is_same_advisory(forecast, entry.coded) }
    }
  } by {
    counts_both(readable, entry.coded)
  }

  archive.rejections = rejections + archive.rejections
  archive.rejections.sort_by(rejection => rejection.line)
  archive
}

// An advisory is rejected if another has its storm and number, and is otherwise kept.
spec fn is_settled(
  readable: [Entry],
  at: Int,
  advisories: [Advisory],
  rejections: [Rejection],
) -> Bool {
  require 0 <= at < readable.size

  Entry { line, coded } = readable[at]
  is_kept = any forecast in advisories { is_same_advisory(forecast, coded) }
  if any other in 0..readable.size {
    other != at and is_same_advisory(readable[other].coded, coded)
  } {
    not is_kept and rejections.has(Rejection { line, problem: :repeated_advisory })
  } else {
    is_kept
  }
}

// Rejects the advisories that are repeated and keeps the rest, with the distances of both restored.
fn assemble(readable: [Entry]) -> Archive {
  proved require every at, entry in readable {
    every before in 0..at { not sorts_before(entry.coded, readable[before].coded) }
  }

  claim result.advisories.size + result.rejections.size == readable.size
  claim every at in 0..readable.size {
    is_settled(readable, at, result.advisories, result.rejections)
  }

  claim every entry in readable { has_decoded(entry.coded, result.advisories, result.copies) }
  claim is_in_order(result.advisories)
  claim every forecast in result.advisories {
    any entry in readable { is_decoded_from(forecast, entry.coded, result.advisories) }
  }

  var advisories = List<Advisory>(), rejections = List<Rejection>(), copies = List<Advisory>()
  for at, entry in readable {
    invariant every kept in advisories {
      every later in at..readable.size { sorts_before(kept, readable[later].coded) }
    }

    invariant every done in readable[..at] { has_decoded(done.coded, advisories, copies) }

    Entry { line, coded } = entry
    forecast = Advisory { ..coded, points: restored_points(coded, advisories.last()) }
    if (at > 0 and is_copy(coded, readable[at - 1].coded))
        or (at + 1 < readable.size and is_copy(coded, readable[at + 1].coded)) {
      rejections.push(Rejection { line, problem: :repeated_advisory })
      copies.push(forecast)
    } else {
      advisories.push(forecast)
    }
  }

  Archive { advisories, rejections, copies }
}

fn is_copy(a: Advisory, b: Advisory) -> Bool { a.storm == b.storm and a.number == b.number }

// A distance that was given or slashed stays as it is, and one that was omitted repeats `before`.
spec fn is_filled_in(winds: Winds, coded: Winds, before: Winds) -> Bool {
  every slot in 0..12 {
    winds[slot].distance
      == if coded[slot].is_given { coded[slot].distance } else { before[slot].distance }
  }
}

// `previous` is whichever kept advisory sorts just before this one, already restored.
fn restored_points(coded: Advisory, previous: read Advisory?) -> List<Point> {
  // Hour 0 is filled in from the same storm's preceding advisory, or else stays unknown. Each later
  // point is filled in from the one before it.
  claim result.size == coded.points.size
  claim has_same_track(result, coded.points)
  claim if previous is some(last)
      and last.storm == coded.storm
      and last.number == coded.number - 1 {
    is_filled_in(result[0].winds, coded.points[0].winds, last.points[0].winds)
  } else {
    is_filled_in(
      result[0].winds,
      coded.points[0].winds,
      [Reach { distance: :unknown, is_given: false }; 12],
    )
  }

  claim every at in 1..result.size {
    is_filled_in(result[at].winds, coded.points[at].winds, result[at - 1].winds)
  }

  var start = advisory.all_omitted
  if previous is some(last) and last.storm == coded.storm and last.number + 1 == coded.number {
    start = last.points[0].winds
  }

  var points = List<Point>()
  for done, point in coded.points {
    invariant if done > 0 { is_filled_in(points[0].winds, coded.points[0].winds, start) }

    before = points.last()?.winds else start
    points.push(Point { ..point, winds: restored_winds(point.winds, before) })
  }

  points
}

fn restored_winds(coded: Winds, before: Winds) -> Winds {
  claim is_filled_in(result, coded, before)

  var winds = coded
  for slot in 0..winds.size {
    if not winds[slot].is_given { winds[slot].distance = before[slot].distance }
  }

  winds
}
