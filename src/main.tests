// These tests, and those in end_to_end/, run the real main on a simulated machine. This file says
// how, and tests the command line.
import server/scenarios { CommandResult }
import ./end_to_end/fixtures { along_the_equator, coast, four_towns, heading, short }

// Runs one command line on a new machine, whose files `archive` and `towns` hold these texts.
pub fn run_on(line: Str, advisories: Str, places: Str = coast) -> CommandResult {
  var ran = CommandResult {}
  scenarios.run(main, autostart: false, files: [("archive", advisories), ("towns", places)], () => {
    ran = scenarios.run_command(line)
  })

  ran
}

// Every way to ask for a table. Tests that apply to several commands choose them from here.
pub table Asked | line: Str                        | reads_towns: Bool | lists_advisories: Bool | takes_lasting: Bool {
  decode        | "decode archive"                 | false             | true                   | false
  compare       | "compare archive"                | false             | false                  | false
  winds         | "winds archive towns"            | true              | true                   | true
  shifts        | "shifts archive towns"           | true              | true                   | true
  verify        | "verify archive towns"           | true              | true                   | false
  summary       | "verify archive towns --summary" | true              | false                  | false
}

pub fn each_command(applies: fn(Asked) -> Bool) -> Str { each(Asked.all.filter(applies)).line }

const flagged = "CYCLONE 202607 001 2027010400 90000 13150 21794 31040 51050 =\n"

test "a bad --knots stops the run before any warning" with scenarios {
  twins = "{heading}Twin,0.1,162.5\nTwin,10,10\n"
  command = each_command(asked => asked.reads_towns)
  expect run_on("{command} --knots 40", each(short, flagged), twins) == CommandResult {
    exit_code: 2,
    stderr: "cyclone: --knots: must be 34, 50 or 64 (see --help)\n",
  }
}

test "--lasting is a whole number from 1 to 1440" with scenarios {
  minutes = each("0", "1441", "-5", "1.5", "1h", "")
  command = each_command(asked => asked.takes_lasting)
  ran = run_on("{command} --lasting {minutes}", along_the_equator)
  expect (ran.exit_code, ran.stdout) == (2, "") and ran.stderr.contains("--lasting")
}

test "the other commands refuse --lasting" with scenarios {
  command = each_command(asked => not asked.takes_lasting)
  ran = run_on("{command} --lasting {each(1, 60)}", along_the_equator, four_towns)
  expect (ran.exit_code, ran.stdout) == (2, "") and ran.stderr.contains("--lasting")
}

test "an empty archive gives just a heading" with scenarios {
  command = each_command(asked => asked.lists_advisories)
  ran = run_on(command, "")
  expect ran.exit_code == 0 and ran.stdout.lines().size == 1
}

test "a missing file or command stops the run" with scenarios {
  expect run_on("decode x", "")
    == CommandResult { exit_code: 2, stderr: "cyclone: \"x\": no such file or folder\n" }
  expect run_on("", "").exit_code == 2
}

test "an absent file of towns stops the run after the warnings" with scenarios {
  stderr = """
    cyclone: storm 202607 advisory 001, hour 0, NE: flagged: 50 kt reaches farther than 34 kt
    cyclone: "absent.csv": no such file or folder

    """

  expect run_on("shifts archive absent.csv", flagged) == CommandResult { exit_code: 2, stderr }
}
