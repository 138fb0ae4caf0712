// The Python module that this command replaces. old_reader.py answers the port.
import glue
import tasks
import ./advisory { Advisory }
import ./archive { Archive }
import ./code { Rejection }

// The part of an Archive that both readers give.
pub data Answer { advisories: List<Advisory>, rejections: List<Rejection> }

pub fn Answer.of(decoded: Archive) -> Answer {
  claim result.advisories == decoded.advisories and result.rejections == decoded.rejections

  Answer { advisories: decoded.advisories, rejections: decoded.rejections }
}

pub port OldReader {
  decode(text: [u8]) readonly within forever -> ok(Answer) | failed(glue.LibraryError)

  // The tests write their archives with this.
  encode(advisories: [Advisory]) readonly -> List<u8> fails glue.LibraryError
}

// A call of the port panics if the reader's process dies, so this makes that a failure.
pub fn decode(text: [u8]) -> Answer {
  no_answer = glue.LibraryError { message: "it stopped without a usable answer" }
  reply = tasks.isolated(() => OldReader.decode(text)) catch tasks.StopReport(_) { fail no_answer }
  match take reply {
    :ok(answer) => answer
    :failed(reason) => fail reason
    else => fail no_answer
  }
}
