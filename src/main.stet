// The command: reads the files, warns of what's wrong in the archive, and prints one table.
import cli
import io
import ./archive { Archive }
import ./flags
import ./tables

// Reviews an archive of coded cyclone advisories.
type Command =
  // list each forecast point; * marks a restored distance, ? an unknown one
  | decode(archive: cli.File)

Command is cli.Cli

// Exit codes.
const needs_review: u8 = 1
const cannot_run: u8 = 2

// What a command found. It's clean if there's nothing in it for a person to look into.
type Report { table: Text, is_clean: Bool }

fn warnings(decoded: Archive) -> List<Text> {
  var lines = decoded.rejections.map(each => "line {each.line}: rejected: {each.problem.message}")
  for forecast in decoded.advisories {
    for point in forecast.points {
      for found in flags.inversions(point) {
        place = "{forecast.title()}, hour {point.hour}, {found.quarter.label}"
        lines.push(
          "{place}: flagged: {found.stronger.knots} kt reaches farther than {found.weaker.knots} kt"
        )
      }
    }
  }

  lines
}

fn run(command: Command) -> Report {
  :decode(file) = command
  decoded = archive.decode(io.read(file.path()))
  found = warnings(decoded)
  for warning in found { io.print_error("cyclone: {warning}") }
  Report { table: tables.decoded(decoded.advisories), is_clean: found.is_empty() }
}

fn main() -> u8 {
  command = cli.read<Command>("cyclone") catch e { return cli.report(e) }
  report = run(command) catch e { return io.report(cannot_run, "cyclone: {e}") }
  io.write_stdout(report.table) catch e {
    return io.report(cannot_run, "cyclone: the output is incomplete: {e}")
  }

  if report.is_clean { 0 } else { needs_review }
}
