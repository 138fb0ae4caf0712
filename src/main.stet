// The command: reads the files, warns of what's wrong in the archive, and prints one table.
import cli
import csv
import glue
import io
import ./advisory { Advisory }
import ./archive { Archive }
import ./compare
import ./dates
import ./exposure
import ./flags
import ./gaps
import ./old_reader { Answer, OldReader }
import ./options { Command }
import ./record
import ./tables
import ./towns { Town }
import ./warnings

// Exit codes.
const needs_review: u8 = 1
const cannot_run: u8 = 2

// What a command found. It's clean if there's nothing in it for a person to look into.
type Report { table: Text, is_clean: Bool }

// Prints every warning, and returns how many there were.
fn warn(decoded: Archive) -> Int {
  claim every line in warnings.of(decoded) {
    any io.print_error(printed) returned _ { printed == line }
  }

  claim result == warnings.of(decoded).size

  lines = warnings.of(decoded)
  for line in lines { io.print_error(line) }
  lines.size
}

fn read_towns(file: cli.File) -> List<Town> { towns.decode(io.read_text(file.path())) }

spec fn is_whole_coast(coast: [Town]) -> Bool {
  any io.read_text(_, _) returned text {
    any towns.decode(same_text) returned listed {
      same_text == text and identical(listed[..], coast)
    }
  }
}

spec fn is_table_for(command: Command, advisories: [Advisory], table: Text) -> Bool {
  match command {
    :decode(_) => tables.decoded(advisories) returned table
    :compare(_) => tables.compared returned table
    :winds(_, _, _, brushes) => any tables.winds(given, coast, _, lasting) returned made {
      given == advisories and is_whole_coast(coast) and lasting == brushes.lasting and made == table
    }
    :shifts(_, _, _, brushes) => any tables.shifts(given, coast, _, lasting) returned made {
      given == advisories and is_whole_coast(coast) and lasting == brushes.lasting and made == table
    }
    :verify(_, _, _, layout) if layout.summary => any tables.summary(
      given, coast, _,
    ) returned made {
      given == advisories and is_whole_coast(coast) and made == table
    }
    :verify(_, _, _, _) => any tables.verdicts(given, coast, _) returned made {
      given == advisories and is_whole_coast(coast) and made == table
    }
  }
}

// What it takes for a report to be clean.
spec fn found_nothing_wrong(command: Command) -> Bool {
  (every archive.decode(_) returned decoded { is_sound(decoded) })
    and if command is :compare(_) { readers_agreed() }
}

// No advisory was rejected, missing, misdated or flagged.
spec fn is_sound(decoded: Archive) -> Bool {
  decoded.rejections.is_empty()
    and gaps.are_complete(decoded.advisories)
    and dates.are_in_order(decoded.advisories)
    and not decoded.advisories.any(flags.is_flagged)
}

// Both readers gave the same answer for the same text.
spec fn readers_agreed() -> Bool {
  any archive.decode(text) returned ours {
    any OldReader.decode(same_text) returned theirs {
      same_text == text and theirs is :ok(answer) and answer == Answer.of(ours)
    }
  }
}

fn run(command: Command) -> Report {
  // The warnings are printed, even if the command then fails.
  claim after archive.decode(_) returned decoded {
    every line in warnings.of(decoded) {
      any io.print_error(printed) returned _ { printed == line }
    }
  }

  // A report is only clean if the archive was decoded, and nothing was found wrong.
  claim if succeeds { archive.decode returned _ }
  claim if succeeds and result.is_clean { found_nothing_wrong(command) }

  // The table is the one that was asked for, of all the advisories and towns that the files hold.
  claim before archive.decode(text) { io.read returned text }
  claim if succeeds {
    any archive.decode(_) returned decoded {
      is_table_for(command, decoded.advisories, result.table)
    }
  }

  // Only the winds that --knots asks for are worked out.
  claim before exposure.spells(_, _, strength) {
    command is :winds(_, _, threshold, _)
        | :shifts(_, _, threshold, _)
        | :verify(_, _, threshold, _)
      and strength.knots == threshold.knots
  }

  claim before record.spells(_, _, strength) {
    command is :verify(_, _, threshold, _) and strength.knots == threshold.knots
  }

  text = io.read(command.archive())
  decoded = archive.decode(text)

  // The warnings come first, so that no command or later failure can leave them out.
  var is_clean = warn(decoded) == 0
  table = match command {
    :decode(_) => tables.decoded(decoded.advisories)
    :compare(_) => {
      differences = compare.differences(Answer.of(decoded), old_reader.decode(text))
      if not differences.is_empty() { is_clean = false }
      tables.compared(decoded.advisories.size, differences)
    }
    :winds(_, file, threshold, brushes) =>
      tables.winds(decoded.advisories, read_towns(file), threshold.strength(), brushes.lasting)
    :shifts(_, file, threshold, brushes) =>
      tables.shifts(decoded.advisories, read_towns(file), threshold.strength(), brushes.lasting)
    :verify(_, file, threshold, layout) if layout.summary =>
      tables.summary(decoded.advisories, read_towns(file), threshold.strength())
    :verify(_, file, threshold, _) =>
      tables.verdicts(decoded.advisories, read_towns(file), threshold.strength())
  }

  Report { table, is_clean }
}

fn main() -> u8 {
  claim cli.read<Command> called
  claim after cli.read<Command>(_, _, _, _, _) returned asked { run(asked) called }

  // It only exits with 0 after a clean report, all of which was printed.
  claim if run failed { result == 2 }
  claim if result == 0 {
    every run(_) returned report { report.is_clean and io.printed() == report.table.bytes }
  }

  // A report that needs review is printed whole too, unless the exit code says that it wasn't.
  claim if result != 2 {
    every run(_) returned report { io.printed() == report.table.bytes }
  }

  command = cli.read<Command>("cyclone") catch e { return cli.report(e) }
  report = run(command) catch e {
    return match e {
      io.Error(reason) => io.report(cannot_run, "cyclone: {reason}")
      csv.ParseError(reason) => io.report(cannot_run, "cyclone: in the towns: {reason}")
      csv.RecordError(reason) => io.report(cannot_run, "cyclone: in the towns: {reason}")
      towns.OpenCell(cell) => io.report(
        cannot_run,
        "cyclone: in the towns: a cell can't span lines, but a quote isn't closed, on line {cell.line}",
      )
      glue.LibraryError(reason) =>
        io.report(cannot_run, "cyclone: the Python reader failed: {reason}")
    }
  }

  io.write_stdout(report.table) catch e {
    return io.report(cannot_run, "cyclone: the output is incomplete: {e}")
  }

  if report.is_clean { 0 } else { needs_review }
}
