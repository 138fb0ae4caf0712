// The Python module that this command replaces. old_reader.py answers the port.
import glue
import ./advisory { Advisory }
import ./archive { Archive }
import ./code { Rejection }

// The part of an Archive that both readers give.
pub data Answer { advisories: List<Advisory>, rejections: List<Rejection> }

pub fn Answer.of(decoded: Archive) -> Answer {
  claim result.advisories == decoded.advisories and result.rejections == decoded.rejections

  Answer { advisories: decoded.advisories, rejections: decoded.rejections }
}

pub port OldReader {
  decode(text: [u8]) readonly -> Answer fails glue.LibraryError

  // The tests write their archives with this.
  encode(advisories: [Advisory]) readonly -> List<u8> fails glue.LibraryError
}
