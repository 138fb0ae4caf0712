// Tests the tables against slow models, which lay forecasts and records out minute by minute.
import ./advisory { Distance, Point }
import ./arrival { Prediction }
import ./exposure { Exposure }
import ./helpers { is_in_counting_stay, winds_of }

// How an advisory's number and time follow the one before.
table Step        | numbers: Int | hours: Int {
  hour_later      | 1            | 1
  hours_later     | 1            | 3
  much_later      | 1            | 6
  day_later       | 1            | 24
  over_a_day      | 1            | 25
  same_time       | 1            | 0
  skipped         | 2            | 2
  skipped_at_once | 2            | 0
}

// Drawn storms move along the equator, within two degrees of the date line.
type Place = Int where -4 <= it <= 4

table Width | gale: Distance     | storm: Distance {
  small     | Distance.miles(40) | Distance.miles(20)
  large     | Distance.miles(70) | Distance.miles(45)
  calm      | Distance.miles(0)  | Distance.miles(0)
  slashed   | Distance.unknown   | Distance.miles(20)
}

type Hours = Int where 1 <= it <= 8
type Drawn { step: Step, from: Place, to: Place, winds: Width, hours: Hours }
type FewDrawn = List<Drawn> where it.size <= 5
type Slip = Int where 0 <= it < 30  // Which advisory is misdated, if there are that many.

fn point_at(hour: Int, place: Place, winds: Width) -> Point {
  Point {
    hour,
    latitude: 0,
    longitude: (5 * place).floor_mod(3600) - 1800,
    winds: winds_of(List.filled(4, winds.gale) + List.filled(4, winds.storm)),
  }
}

fn storm_of(storm: Int, all: [Drawn], slip: Slip) -> List<Advisory> {
  var found = List<Advisory>(), number = 0, hour = 0
  for at, drawn in all {
    number += drawn.step.numbers
    hour += if at == slip { -1 } else { drawn.step.hours }
    points = [point_at(0, drawn.from, drawn.winds), point_at(drawn.hours, drawn.to, drawn.winds)]
    found.push(Advisory { storm, number, issued: Moment.epoch() + 1h * hour, points: copy points })
  }

  found
}

// Returns the exposure at each minute of a forecast with these points.
fn each_minute(points: List<Point>, town: Town, strength: Strength) -> List<Exposure> {
  forecast = Advisory { storm: 0, number: 1, issued: Moment.epoch(), points }
  exposure.spells(forecast, town, strength)
    .flat_map(spell => List.filled((spell.last - spell.first) / 1m + 1, spell.exposure))
}

// Each advisory's minute is written over whatever was there, so the last at a shared time holds.
fn model_record(storm: [Advisory], town: Town, strength: Strength) -> List<Exposure> {
  var minutes = List<Exposure>()
  for at, forecast in storm {
    start = (forecast.issued - storm[0].issued) / 1m
    minutes.truncate(start)
    minutes.grow_to(start, :unknown)

    var points: List<Point> = [forecast.points[0]]
    if storm.get(at + 1) is some(next) and next.number - forecast.number == 1 {
      hour = (next.issued - forecast.issued) / 1h
      if hour is 1..=24 { points.push(Point { ..next.points[0], hour }) }
    }

    minutes.append(each_minute(points, town, strength))
  }

  minutes
}

fn hours_text(minutes: Int) -> Text { "{minutes / 60}h{minutes % 60 / 10}{minutes % 10}" }

// Returns the verdict, the lead and the actual arrival, and the size of any error.
fn model_cells(
  storm: [Advisory],
  forecast: Advisory,
  town: Town,
  strength: Strength,
) -> (Text, Text, Text, Int?)? {
  predicted = arrival.predicted(forecast, town, strength, lasting: 1)
  if predicted is :already { return none }
  if not storm.map(each => each.issued).is_sorted() { return ("misdated", "-", "unknown", none) }

  whole = model_record(storm, town, strength)
  ahead = whole[(forecast.issued - storm[0].issued) / 1m..]
  inside = ahead.find(:inside)
  doubt = ahead[..inside else ahead.size].find(:unknown)
  time = if doubt is none { inside } else { none }
  lead = time.map(hours_text) else "-"
  inside_text = inside.map(minute => time_text(forecast.issued + 1m * minute))
  actual = match (doubt.map(minute => time_text(forecast.issued + 1m * minute)), inside_text) {
    (some(from), some(to)) => "unknown: {from} to {to}"
    (some(from), none) => "unknown: possible from {from}"
    (none, _) => inside_text else "none"
  }

  if predicted is :clear {
    during = ahead.first_items(60 * forecast.points[1].hour + 1)
    if during.has(:inside) { return ("missed", lead, actual, none) }
    return if during.has(:unknown) { ("unknown", lead, actual, none) } else { none }
  }

  :at(moment) = predicted else return ("unknown", lead, actual, none)
  if doubt is not none { return ("unknown", lead, actual, none) }
  due = (moment - forecast.issued) / 1m
  came = time
    else return (if due < ahead.size { "false alarm" } else { "not covered" }, lead, actual, none)
  if due < came {
    return ("{hours_text(came - due)} too early", lead, actual, came - due)
  }

  (
    if due == came { "exact" } else { "{hours_text(due - came)} too late" },
    lead,
    actual,
    due - came,
  )
}

// Takes each row's verdict, and the size of any error.
fn model_total(name: Str, rows: [(Text, Int?)]) -> List<Text> {
  errors = rows.filter_map(row => row.1)
  missed = rows.count(row => row.0 == "missed")
  alarms = rows.count(row => row.0 == "false alarm")
  mean = (F64(errors.sum()) / F64(errors.size)).round().to_int().map(hours_text) else "-"
  [
    name,
    "{errors.size}",
    mean,
    "{missed}",
    "{alarms}",
    "{rows.size - errors.size - missed - alarms}",
  ]
}

test "verify's table and summary agree with a slow model" (
  season: [(FewDrawn, Slip); 2],
  counts_gales: Bool,
) {
  strength = if counts_gales { Strength.gale } else { Strength.storm }
  coast =
    [179.0, 180.0, -179.2, 0.0].map(longitude => Town { name: "Twin", latitude: 0.1, longitude })
  var advisories = List<Advisory>(), by_town = List.filled(coast.size, List<(Text, Int?)>())
  var rows: List<List<Text>> = [
    [
      "storm",
      "town",
      "adv",
      "verdict",
      "lead",
      "predicted {strength.knots} kt (UTC)",
      "actual (UTC)",
    ],
  ]
  for index, (drawn, slip) in season {
    storm = storm_of(index, drawn, slip)
    advisories.extend(storm)
    for at, town in coast {
      for forecast in storm {
        (said, lead, actual, size) = model_cells(storm, forecast, town, strength) else continue
        predicted = prediction_cell(arrival.predicted(forecast, town, strength, lasting: 1))
        rows.push(town_cells(forecast, town) + [said, lead, predicted, actual])
        by_town[at].push((said, size))
      }
    }
  }

  expect verdicts(advisories, coast, strength) == unicode.format_table(rows, [])

  var totals: List<List<Text>> = [
    ["town", "timed", "mean error", "missed", "false alarms", "unjudged"],
  ]
  for own in by_town { totals.push(model_total("Twin", own)) }
  totals.push(model_total("all towns", by_town.flat_map(own => own)))
  expect summary(advisories, coast, strength) == unicode.format_table(totals, [])
}

// Returns the exposure and the first and last minutes of each spell that `winds` should list, and
// whether it's a stay that's known to count.
fn model_spells(minutes: [Exposure], lasting: Lasting) -> List<(Exposure, Int, Int, Bool)> {
  surely = minutes.map(minute => minute is :inside)
  possibly = minutes.map(minute => minute is not :outside)
  var listed = List<(Exposure, Int, Int, Bool)>(), first = 0
  for run in minutes.chunks_by(minute => minute) {
    if run[0] is :unknown or is_in_counting_stay(possibly, first, lasting) {
      listed.push(
        (run[0], first, first + run.size - 1, is_in_counting_stay(surely, first, lasting))
      )
    }

    first += run.size
  }

  listed
}

// Each quarter has its own winds here, so that a stay can lie between calm and unknown minutes.
type Pass { places: [Place; 3], quarters: [Width; 4], hours: Hours }

fn Pass.forecast(self, number: Int) -> Advisory {
  winds = winds_of(@quarters.map(width => width.gale) + @quarters.map(width => width.storm))
  points = List.filled_by(3, at => Point { ..point_at(at * @hours, @places[at], :calm), winds })
  Advisory { storm: 1, number, issued: Moment.epoch() + 1h * number, points }
}

test "winds and shifts agree with a slow model of --lasting" (
  passes: [Pass; 3],
  counts_gales: Bool,
) {
  strength = if counts_gales { Strength.gale } else { Strength.storm }
  lasting = each(1, 20, 90, 1440)
  storm = List.filled_by(3, at => passes[at].forecast(at + 1))
  coast = [0.1, 0.6, -1.1].map(latitude => Town { name: "{latitude}", latitude, longitude: 179.8 })
  var spell_rows: List<List<Text>> = [
    ["storm", "town", "adv", "{strength.knots} kt", "from (UTC)", "through"],
  ]
  var arrival_rows: List<List<Text>> = [
    ["storm", "town", "adv", "shift", "arrival of {strength.knots} kt (UTC)"],
  ]
  for town in coast {
    var was = Prediction.clear
    for forecast in storm {
      start = forecast.issued
      listed = model_spells(each_minute(forecast.points, town, strength), lasting)
      for (exposure, first, last, _) in listed {
        spell = Spell { exposure, first: start + 1m * first, last: start + 1m * last }
        spell_rows.push(spell_row(forecast, town, spell))
      }

      now: Prediction = match listed.first() {
        none => :clear
        some((_, 0, _, true)) => :already
        some((_, first, _, true)) => :at(start + 1m * first)
        some((_, first, _, false)) => :unknown(
          start + 1m * first,
          listed.first_where(row => row.3).map(row => start + 1m * row.1),
        )
      }

      if shift.between(was, now, start, forecast.end()) is some(shifted) {
        cell: Text = if forecast.number == 1 { "first" } else { shift_cell(shifted) }
        arrival_rows.push(town_cells(forecast, town) + [cell, prediction_cell(now)])
      }

      was = now
    }
  }

  expect winds(storm, coast, strength, lasting) == unicode.format_table(spell_rows, [])
  expect shifts(storm, coast, strength, lasting) == unicode.format_table(arrival_rows, [])
}
