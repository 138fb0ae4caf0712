// Lays out what each command prints.
import time
import unicode { Align }
import ./advisory { Advisory, Quarter, Strength }
import ./arrival { Arrival, Shift }
import ./compare { Difference }
import ./exposure
import ./flags
import ./towns { Town }

pub fn decoded(advisories: [Advisory]) -> Text {
  var heading: List<Text> = ["storm", "adv", "time (UTC)", "hour", "lat", "lon"]
  for strength in Strength.all {
    for quarter in Quarter.all { heading.push("{strength.knots}{quarter.label}") }
  }

  var rows: List<List<Text>> = [heading]
  for forecast in advisories {
    for point in forecast.points {
      place: List<Text> = [
        forecast.storm.zero_pad(6),
        number_cell(forecast),
        time_cell(forecast.time_of(point)),
        "{point.hour}",
        point.latitude_text(),
        point.longitude_text(),
      ]

      rows.push(place + point.winds.map(reach => reach.text()))
    }
  }

  unicode.format_table(rows, List.filled_by(heading.size, at => if at < 3 {
    Align.left
  } else {
    Align.right
  }))
}

pub fn compared(count: Int, differences: [Difference]) -> Text {
  if differences.is_empty() {
    return "The readers agree on every field of {count.with_noun("advisory", "advisories")}.\n"
  }

  var rows: List<List<Text>> = [["place", "field", "Stet", "Python"]]
  for each in differences { rows.push([each.place, each.field, each.stet, each.python]) }
  unicode.format_table(rows, [])
}

pub fn winds(advisories: [Advisory], coast: [Town], strength: Strength) -> Text {
  var rows: List<List<Text>> = [
    ["storm", "town", "adv", "{strength.knots} kt", "from (UTC)", "through"],
  ]
  for storm in advisories.chunks_by(forecast => forecast.storm) {
    for town in coast {
      for forecast in storm {
        for spell in exposure.spells(forecast, town, strength) {
          if spell.exposure is :outside { continue }
          through = time_cell(spell.last)
            + (if spell.last == forecast.end() { " (forecast ends)" } else { "" })
          rows.push(
            town_cells(forecast, town) + [spell.exposure.name, time_cell(spell.first), through]
          )
        }
      }
    }
  }

  unicode.format_table(rows, [])
}

pub fn shifts(advisories: [Advisory], coast: [Town], strength: Strength) -> Text {
  var rows: List<List<Text>> = [
    ["storm", "town", "adv", "shift", "arrival of {strength.knots} kt (UTC)"],
  ]
  for storm in advisories.chunks_by(forecast => forecast.storm) {
    for town in coast {
      arrivals = storm.map(forecast => arrival.predicted(forecast, town, strength))
      if arrivals[0] is not :clear {
        rows.push(town_cells(storm[0], town) + ["first", arrival_cell(arrivals[0])])
      }

      for at in 1..storm.size {
        shift = arrival.shift(arrivals[at - 1], arrivals[at], storm[at].issued, storm[at].end())
        if shift_cell(shift) is some(cell) {
          rows.push(town_cells(storm[at], town) + [cell, arrival_cell(arrivals[at])])
        }
      }
    }
  }

  unicode.format_table(rows, [])
}

fn arrival_cell(predicted: Arrival) -> Text {
  match predicted {
    :clear => "none"
    :already => "already inside"
    :at(moment) => time_cell(moment)
    :unknown(earliest, some(latest)) => "unknown: {time_cell(earliest)} to {time_cell(latest)}"
    :unknown(earliest, none) => "unknown: possible from {time_cell(earliest)}"
  }
}

// A town that stays clear gets no row.
fn shift_cell(shift: Shift) -> Text? {
  match shift {
    :moved(by) => {
      minutes = by.seconds().abs() / 60
      if minutes == 0 { return "unchanged" }
      "{minutes / 60}h{(minutes % 60).zero_pad(2)} {if by < 0s { "earlier" } else { "later" }}"
    }
    :new => "new"
    :dropped => "dropped"
    :not_covered => "not covered"
    :arrived => "arrived"
    :ongoing => "ongoing"
    :ended => "ended"
    :unknown => "unknown"
    :still_clear => none
  }
}

expect shift_cell(:moved(0s)) == "unchanged"
expect shift_cell(:moved(25h + 5m)) == "25h05 later"

expect arrival_cell(:unknown(Moment.epoch(), Moment.epoch() + 90m))
  == "unknown: 1970-01-01 00:00 to 1970-01-01 01:30"

fn town_cells(forecast: Advisory, town: Town) -> List<Text> {
  [forecast.storm.zero_pad(6), town.name, number_cell(forecast)]
}

fn number_cell(forecast: Advisory) -> Text {
  "{forecast.number.zero_pad(3)}{if flags.is_flagged(forecast) { "!" } else { "" }}"
}

fn time_cell(moment: Moment) -> Text {
  clock = time.time_of_day(moment)
  "{time.date(moment)} {clock.hour.zero_pad(2)}:{clock.minute.zero_pad(2)}"
}
