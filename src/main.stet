// The command: reads the files, warns of what's wrong in the archive, and prints one table.
import cli
import csv
import glue
import io
import ./advisory { Strength }
import ./archive { Archive }
import ./compare
import ./flags
import ./old_reader { OldReader }
import ./tables
import ./towns { Town }

// Reviews an archive of coded cyclone advisories.
type Command =
  // list each forecast point, with omitted distances restored
  | decode(archive: cli.File)
  // compare each field with what the Python reader decodes
  | compare(archive: cli.File)
  // list when each town lay inside the winds
  | winds(archive: cli.File, towns: cli.File, Threshold)
  // list how each town's predicted arrival moved between advisories
  | shifts(archive: cli.File, towns: cli.File, Threshold)

type Knots = Int where it is 34 | 50 | 64, "must be 34, 50 or 64"

data Threshold {
  knots: Knots = 34,  // the weakest wind that counts: 34, 50 or 64
}

Command is cli.Cli
Threshold is cli.Cli

fn Threshold.strength(self) -> Strength {
  Strength.all.first_where(each => each.knots == @knots)
    else panic("Knots only allows a strength's")
}

// Exit codes.
const needs_review: u8 = 1
const cannot_run: u8 = 2

// What a command found. It's clean if there's nothing in it for a person to look into.
type Report { table: Text, is_clean: Bool }

fn warnings(decoded: Archive) -> List<Text> {
  var lines = decoded.rejections.map(each => "line {each.line}: rejected: {each.problem.message}")
  for forecast in decoded.advisories {
    for point in forecast.points {
      for found in flags.inversions(point) {
        place = "{forecast.title()}, hour {point.hour}, {found.quarter.label}"
        lines.push(
          "{place}: flagged: {found.stronger.knots} kt reaches farther than {found.weaker.knots} kt"
        )
      }
    }
  }

  lines
}

fn Command.archive(self) -> Path {
  match self {
    :decode(file) | :compare(file) | :winds(file, _, _) | :shifts(file, _, _) => file.path()
  }
}

fn read_towns(file: cli.File) -> List<Town> { towns.decode(io.read_text(file.path())) }

fn run(command: Command) -> Report {
  text = io.read(command.archive())
  decoded = archive.decode(text)

  // The warnings come first, so that no command or later failure can leave them out.
  found = warnings(decoded)
  for warning in found { io.print_error("cyclone: {warning}") }

  var is_clean = found.is_empty()
  table = match command {
    :decode(_) => tables.decoded(decoded.advisories)
    :compare(_) => {
      differences = compare.differences(decoded, OldReader.decode(text))
      if not differences.is_empty() { is_clean = false }
      tables.compared(decoded.advisories.size, differences)
    }
    :winds(_, file, threshold) =>
      tables.winds(decoded.advisories, read_towns(file), threshold.strength())
    :shifts(_, file, threshold) =>
      tables.shifts(decoded.advisories, read_towns(file), threshold.strength())
  }

  Report { table, is_clean }
}

fn main() -> u8 {
  command = cli.read<Command>("cyclone") catch e { return cli.report(e) }
  report = run(command) catch e {
    return match e {
      io.Error(reason) => io.report(cannot_run, "cyclone: {reason}")
      csv.ParseError(reason) => io.report(cannot_run, "cyclone: in the towns: {reason}")
      csv.RecordError(reason) => io.report(cannot_run, "cyclone: in the towns: {reason}")
      glue.LibraryError(reason) =>
        io.report(cannot_run, "cyclone: the Python reader failed: {reason}")
    }
  }

  io.write_stdout(report.table) catch e {
    return io.report(cannot_run, "cyclone: the output is incomplete: {e}")
  }

  if report.is_clean { 0 } else { needs_review }
}
