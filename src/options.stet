// The command line. The comments on Command, its cases and the options' fields are the text
// of --help.
import cli
import ./advisory { Strength }
import ./stays { Lasting }

// Reviews an archive of coded cyclone advisories.
pub type Command =
  // list each forecast point, with omitted distances restored
  | decode(archive: cli.File)
  // compare each field with what the Python reader decodes
  | compare(archive: cli.File)
  // list when each town lay inside the winds
  | winds(archive: cli.File, towns: cli.File, Threshold, Brushes)
  // list how each town's predicted arrival moved between advisories
  | shifts(archive: cli.File, towns: cli.File, Threshold, Brushes)
  // judge each town's predicted arrival against what happened
  | verify(archive: cli.File, towns: cli.File, Threshold, Layout)

pub type Knots = Int where it is 34 | 50 | 64, "must be 34, 50 or 64"

pub data Threshold {
  knots: Knots = 34,  // the weakest wind that counts: 34, 50 or 64
}

pub data Brushes {
  lasting: Lasting = 1,  // pass over stays in the winds that are shorter than this: 1 to 1440
}

pub data Layout {
  summary: Bool,  // sum up the verdicts for each town instead
}

Command is cli.Cli
Threshold is cli.Cli
Brushes is cli.Cli { lasting as "--lasting MINUTES" }
Layout is cli.Cli

pub fn Threshold.strength(self) -> Strength {
  Strength.all.first_where(each => each.knots == @knots)
    else panic("Knots only allows a strength's")
}

pub fn Command.archive(self) -> Path {
  match self {
    :decode(file)
      | :compare(file)
      | :winds(file, _, _, _)
      | :shifts(file, _, _, _)
      | :verify(file, _, _, _) => file.path()
  }
}
