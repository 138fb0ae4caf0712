// Lays out what each command prints.
import unicode { Align }
import ./advisory { Advisory, Quarter, Strength, storm_text, time_text }
import ./cells {
  actual_cell, lead_cell, number_cell, prediction_cell, shift_cell, span_cell, town_cells,
  verdict_cell,
}
import ./compare { Difference }
import ./exposure { Spell }
import ./shift { Change }
import ./stays { Lasting }
import ./tally
import ./towns { Town }
import ./verdict { Finding, Verdict }

pub fn decoded(advisories: [Advisory]) -> Text {
  var heading: List<Text> = ["storm", "adv", "time (UTC)", "hour", "lat", "lon"]
  for strength in Strength.all {
    for quarter in Quarter.all { heading.push("{strength.knots}{quarter.label}") }
  }

  var rows: List<List<Text>> = [heading]
  for forecast in advisories {
    for point in forecast.points {
      place: List<Text> = [
        storm_text(forecast.storm),
        number_cell(forecast),
        time_text(forecast.time_of(point)),
        "{point.hour}",
        point.latitude_text(),
        point.longitude_text(),
      ]

      rows.push(place + point.winds.map(reach => reach.text()))
    }
  }

  unicode.format_table(rows, List.filled_by(heading.size, at => if at < 3 {
    Align.left
  } else {
    Align.right
  }))
}

pub fn compared(count: Int, differences: [Difference]) -> Text {
  if differences.is_empty() {
    return "The readers agree on every field of {count.with_noun("advisory", "advisories")}.\n"
  }

  var rows: List<List<Text>> = [["place", "field", "Stet", "Python"]]
  for each in differences { rows.push([each.place, each.field, each.stet, each.python]) }
  unicode.format_table(rows, [])
}

// Below the heading are just the rows that `rows_of` gives, once for each storm and town.
spec fn is_listing(
  rows: [List<Text>],
  advisories: [Advisory],
  coast: [Town],
  rows_of: fn([Advisory], Town) -> List<List<Text>>,
) -> Bool {
  rows.size > 0
    and rows[1..] == advisories
      .chunks_by(forecast => forecast.storm)
      .flat_map(storm => coast.flat_map(town => rows_of(storm, town)))
}

// Returns the heading, and then each storm's rows, town by town.
fn listing(
  take heading: List<Text>,
  advisories: [Advisory],
  coast: [Town],
  rows_of: fn([Advisory], Town) -> List<List<Text>>,
) -> List<List<Text>> {
  claim is_listing(result, advisories, coast, rows_of)

  var rows: List<List<Text>> = [heading]
  storms = advisories.chunks_by(forecast => forecast.storm)
  for done, storm in storms {
    invariant rows.size > 0
      and rows[1..] == storms[..done].flat_map(past => coast.flat_map(town => rows_of(past, town)))

    rows.append(coast.flat_map(town => rows_of(storm, town)))
  }

  rows
}

pub fn winds(advisories: [Advisory], coast: [Town], strength: Strength, lasting: Lasting) -> Text {
  claim unicode.format_table returned result
  claim before unicode.format_table(rows, _) {
    is_listing(rows, advisories, coast, (storm, town) => wind_rows(storm, town, strength, lasting))
  }

  heading: List<Text> = ["storm", "town", "adv", "{strength.knots} kt", "from (UTC)", "through"]
  rows =
    listing(heading, advisories, coast, (storm, town) => wind_rows(storm, town, strength, lasting))
  unicode.format_table(rows, [])
}

// Lists one town's spells in each of a storm's advisories.
fn wind_rows(
  storm: [Advisory],
  town: Town,
  strength: Strength,
  lasting: Lasting,
) -> List<List<Text>> {
  // A reader takes any time that isn't listed as calm, so only the outside spells and the brushes
  // are left out.
  claim every forecast in storm {
    spells = exposure.spells(forecast, town, strength)
    every at, spell in spells {
      if spell.exposure is not :outside and not stays.cannot_count(spells, at, lasting) {
        result.has(spell_row(forecast, town, spell))
      }
    }
  }

  // An unknown spell is never left out, and nor is a stay that's long enough.
  claim every forecast in storm {
    every spell in exposure.spells(forecast, town, strength) {
      if spell.exposure is :unknown
          or (spell.exposure is :inside and spell.last - spell.first >= 1m * (lasting - 1)) {
        result.has(spell_row(forecast, town, spell))
      }
    }
  }

  // There are no other rows, so no brush has one.
  claim every row in result {
    any forecast in storm {
      spells = exposure.spells(forecast, town, strength)
      any at, spell in spells {
        spell.exposure is not :outside
          and not stays.cannot_count(spells, at, lasting)
          and row == spell_row(forecast, town, spell)
      }
    }
  }

  var rows = List<List<Text>>()
  for forecast in storm {
    spells = exposure.spells(forecast, town, strength)
    for at, spell in spells {
      if spell.exposure is not :outside and not stays.is_brush(spells, at, lasting) {
        rows.push(spell_row(forecast, town, spell))
      }
    }
  }

  rows
}

fn spell_row(forecast: Advisory, town: Town, spell: Spell) -> List<Text> {
  through =
    time_text(spell.last) + (if spell.last == forecast.end() { " (forecast ends)" } else { "" })
  town_cells(forecast, town) + [spell.exposure.name, time_text(spell.first), through]
}

pub fn shifts(advisories: [Advisory], coast: [Town], strength: Strength, lasting: Lasting) -> Text {
  claim unicode.format_table returned result
  claim before unicode.format_table(rows, _) {
    is_listing(rows, advisories, coast, (storm, town) => shift_rows(storm, town, strength, lasting))
  }

  heading: List<Text> = ["storm", "town", "adv", "shift", "arrival of {strength.knots} kt (UTC)"]
  rows =
    listing(heading, advisories, coast, (storm, town) => shift_rows(storm, town, strength, lasting))
  unicode.format_table(rows, [])
}

// Lists how one town's arrival moved over a storm's advisories.
fn shift_rows(
  storm: [Advisory],
  town: Town,
  strength: Strength,
  lasting: Lasting,
) -> List<List<Text>> {
  spec due = shift.changes(storm, town, strength, lasting)
  claim every at, each in due {
    if each is some(change) { result.has(shift_row(storm[at], town, change)) }
  }

  // There are no other rows.
  claim every row in result {
    any at, each in due {
      each is some(change) and row == shift_row(storm[at], town, change)
    }
  }

  var rows = List<List<Text>>()
  for at, each in shift.changes(storm, town, strength, lasting) {
    if each is some(change) { rows.push(shift_row(storm[at], town, change)) }
  }

  rows
}

fn shift_row(forecast: Advisory, town: Town, change: Change) -> List<Text> {
  town_cells(forecast, town) + [shift_cell(change.shift), prediction_cell(change.predicted)]
}

pub fn verdicts(advisories: [Advisory], coast: [Town], strength: Strength) -> Text {
  claim unicode.format_table returned result
  claim before unicode.format_table(rows, _) {
    is_listing(rows, advisories, coast, (storm, town) => verdict_rows(storm, town, strength))
  }

  heading: List<Text> = [
    "storm",
    "town",
    "adv",
    "verdict",
    "lead",
    "predicted {strength.knots} kt (UTC)",
    "actual (UTC)",
  ]
  rows = listing(heading, advisories, coast, (storm, town) => verdict_rows(storm, town, strength))
  unicode.format_table(rows, [])
}

fn verdict_rows(storm: [Advisory], town: Town, strength: Strength) -> List<List<Text>> {
  spec due = verdict.findings(storm, town, strength)
  claim every at, each in due {
    if each is some(found) { result.has(verdict_row(storm[at], town, found)) }
  }

  // The rows are the verdicts that the summary counts, one for one.
  spec counted = verdict.in_storm(storm, town, strength)
  claim result.size == counted.size
  claim every at, row in result { row.size == 7 and row[3] == verdict_cell(counted[at]) }

  var rows = List<List<Text>>()
  for at, each in verdict.findings(storm, town, strength) {
    spec so_far = due[..at].filter_map(found => found?.verdict)

    invariant rows.size == so_far.size
    invariant every done, row in rows { row.size == 7 and row[3] == verdict_cell(so_far[done]) }

    if each is some(found) { rows.push(verdict_row(storm[at], town, found)) }
  }

  rows
}

fn verdict_row(forecast: Advisory, town: Town, found: Finding) -> List<Text> {
  town_cells(forecast, town) + [
    verdict_cell(found.verdict),
    lead_cell(forecast, found.actual),
    prediction_cell(found.predicted),
    actual_cell(found.actual),
  ]
}

pub fn summary(advisories: [Advisory], coast: [Town], strength: Strength) -> Text {
  claim unicode.format_table returned result

  // Each verdict is counted for its town, and once more for all towns.
  claim before unicode.format_table(rows, _) {
    rows.size == coast.size + 2 and every at, town in coast {
      sums_up(rows[at + 1], town.name, verdict.in_season(advisories, town, strength))
    }
  }

  claim before unicode.format_table(rows, _) {
    rows.last() is some(row)
      and sums_up(
        row,
        "all towns",
        coast.flat_map(town => verdict.in_season(advisories, town, strength)),
      )
  }

  var rows: List<List<Text>> = [
    ["town", "timed", "mean error", "missed", "false alarms", "unjudged"],
  ]
  var all = List<Verdict>()
  for done, town in coast {
    invariant all == coast[..done].flat_map(past => verdict.in_season(advisories, past, strength))
    invariant every at, past in coast[..done] {
      sums_up(rows[at + 1], past.name, verdict.in_season(advisories, past, strength))
    }

    judged = verdict.in_season(advisories, town, strength)
    rows.push(summary_row(town.name, judged))
    all.append(judged)
  }

  rows.push(summary_row("all towns", all))
  unicode.format_table(rows, [])
}

spec fn sums_up(row: [Text], name: Str, judged: [Verdict]) -> Bool {
  timed = judged.count(each => each is :error(_))
  missed = judged.count(each => each is :missed)
  false_alarms = judged.count(each => each is :false_alarm)
  row.size == 6
    and row[0] == name
    and row[1] == "{timed}"
    and row[3] == "{missed}"
    and row[4] == "{false_alarms}"
    and row[5] == "{judged.size - timed - missed - false_alarms}"
}

fn summary_row(name: Str, judged: [Verdict]) -> List<Text> {
  claim sums_up(result, name, judged)

  total = tally.of(judged)
  mean = total.mean_minutes.map(minutes => span_cell(1m * minutes)) else "-"
  [name, "{total.timed}", mean, "{total.missed}", "{total.false_alarms}", "{total.unjudged}"]
}
