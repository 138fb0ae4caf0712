// The Python module that this command replaces. old_reader.py answers the port.
import glue
import ./advisory { Advisory }
import ./archive { Archive }

pub port OldReader {
  decode(text: [u8]) readonly -> Archive fails glue.LibraryError

  // The tests write their archives with this.
  encode(advisories: [Advisory]) readonly -> List<u8> fails glue.LibraryError
}
