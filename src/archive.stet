// Decodes a whole archive, and restores the distances that its advisories omit.
import ./advisory { Advisory, Distance, Point, Reach, Winds }
import ./code { Rejection }

// The advisories are sorted by storm and number, and the rejections by line.
pub data Archive { advisories: List<Advisory>, rejections: List<Rejection> }

pub fn decode(text: [u8]) -> Archive {
  var readable = List<(Int, Advisory)>(), rejections = List<Rejection>()
  for message in code.messages(text) {
    readable.push((message.line(), message.read())) catch rejection { rejections.push(rejection) }
  }

  readable.sort_by(((_, coded)) => (coded.storm, coded.number))
  var advisories = List<Advisory>()
  for copies in readable.chunks_by(((_, coded)) => (coded.storm, coded.number)) {
    if copies is [(_, coded)] {
      advisories.push(Advisory { ..coded, points: restored_points(coded, advisories.last()) })
    } else {
      for (line, _) in copies {
        rejections.push(Rejection { line, problem: :repeated_advisory })
      }
    }
  }

  rejections.sort_by(rejection => rejection.line)
  Archive { advisories, rejections }
}

// A distance that was given or slashed stays as it is, and one that was omitted repeats `before`.
spec fn is_filled_in(winds: Winds, coded: Winds, before: Winds) -> Bool {
  every slot in 0..12 {
    winds[slot].distance
      == if coded[slot].is_restored { before[slot].distance } else { coded[slot].distance }
  }
}

// `previous` is whichever advisory sorts just before this one, already restored.
fn restored_points(coded: Advisory, previous: read Advisory?) -> List<Point> {
  // Hour 0 is filled in from the same storm's preceding advisory, or else stays unknown. Each later
  // point is filled in from the one before it.
  claim result.size == coded.points.size
  claim if previous is some(last)
      and last.storm == coded.storm
      and last.number == coded.number - 1 {
    is_filled_in(result[0].winds, coded.points[0].winds, last.points[0].winds)
  } else {
    is_filled_in(
      result[0].winds,
      coded.points[0].winds,
      [Reach { distance: :unknown, is_restored: true }; 12],
    )
  }

  claim every at in 1..result.size {
    is_filled_in(result[at].winds, coded.points[at].winds, result[at - 1].winds)
  }

  var start = advisory.all_omitted
  if previous is some(last) and last.storm == coded.storm and last.number + 1 == coded.number {
    start = last.points[0].winds
  }

  var points = List<Point>()
  for done, point in coded.points {
    invariant if done > 0 { is_filled_in(points[0].winds, coded.points[0].winds, start) }

    before = points.last()?.winds else start
    points.push(Point { ..point, winds: restored_winds(point.winds, before) })
  }

  points
}

fn restored_winds(coded: Winds, before: Winds) -> Winds {
  claim is_filled_in(result, coded, before)

  var winds = coded
  for slot in 0..winds.size {
    if winds[slot].is_restored { winds[slot].distance = before[slot].distance }
  }

  winds
}
