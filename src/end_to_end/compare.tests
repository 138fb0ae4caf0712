// `compare`, with the real Python reader and with fakes that go wrong.
import glue
import sim
import server/scenarios { CommandResult }
import ../advisory { Advisory }
import ../archive
import ../main { run_on }
import ../old_reader { Answer, OldReader }
import ./fixtures { season, season_flag, short }

test "compare calls the Python reader" with scenarios {
  expect run_on("compare archive", short)
    == CommandResult { stdout: "The readers agree on every field of 1 advisory.\n" }
}

// An older reader with the bug that matters most.
type SlashesAsCalm {}

SlashesAsCalm is OldReader {
  fn decode(self, text: [u8]) -> OldReader.decode {
    if text.is_empty() { return :failed(glue.LibraryError { message: "IndexError" }) }
    :ok(Answer.of(archive.decode(text.replace("///", "000"))))
  }

  fn encode(self, _advisories: [Advisory]) -> List<u8> { panic("no command encodes") }
}

test "compare shows where the readers differ" with scenarios, OldReader = SlashesAsCalm {} {
  stdout = """
    place                               field  Stet  Python
    storm 202607 advisory 001, hour 0   34SW   ?     0
    storm 202607 advisory 001, hour 12  34SW   *?    *0

    """

  expect run_on("compare archive", short) == CommandResult { exit_code: 1, stdout }
}

test "a failure in Python isn't agreement" with scenarios, OldReader = SlashesAsCalm {} {
  expect run_on("compare archive", "")
    == CommandResult { exit_code: 2, stderr: "cyclone: the Python reader failed: IndexError\n" }
}

// A call panics like this however the reader's process dies.
type Dying {}

Dying is OldReader {
  fn decode(self, _text: [u8]) -> OldReader.decode { panic("the process ended") }
  fn encode(self, _advisories: [Advisory]) -> List<u8> { panic("the process ended") }
}

test "a reader that dies leaves the warnings, a message and no table"
    with scenarios, OldReader = Dying {} {
  sim.allow_panics(1)
  ran = run_on("compare archive", season)
  expect (ran.exit_code, ran.stdout) == (2, "")
  expect ran.stderr.starts_with(season_flag)
  expect ran.stderr.contains("cyclone: the Python reader failed: ")
}
