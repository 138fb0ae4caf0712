// Lays out what each command prints.
import time
import unicode { Align }
import ./advisory { Advisory, Quarter, Strength }
import ./compare { Difference }
import ./exposure
import ./flags
import ./towns { Town }

pub fn decoded(advisories: [Advisory]) -> Text {
  var heading: List<Text> = ["storm", "adv", "time (UTC)", "hour", "lat", "lon"]
  for strength in Strength.all {
    for quarter in Quarter.all { heading.push("{strength.knots}{quarter.label}") }
  }

  var rows: List<List<Text>> = [heading]
  for forecast in advisories {
    for point in forecast.points {
      place: List<Text> = [
        forecast.storm.zero_pad(6),
        number_cell(forecast),
        time_cell(forecast.time_of(point)),
        "{point.hour}",
        point.latitude_text(),
        point.longitude_text(),
      ]

      rows.push(place + point.winds.map(reach => reach.text()))
    }
  }

  unicode.format_table(rows, List.filled_by(heading.size, at => if at < 3 {
    Align.left
  } else {
    Align.right
  }))
}

pub fn compared(count: Int, differences: [Difference]) -> Text {
  if differences.is_empty() {
    return "The readers agree on every field of {count.with_noun("advisory", "advisories")}.\n"
  }

  var rows: List<List<Text>> = [["place", "field", "Stet", "Python"]]
  for each in differences { rows.push([each.place, each.field, each.stet, each.python]) }
  unicode.format_table(rows, [])
}

pub fn winds(advisories: [Advisory], coast: [Town], strength: Strength) -> Text {
  var rows: List<List<Text>> = [
    ["storm", "town", "adv", "{strength.knots} kt", "from (UTC)", "through"],
  ]
  for storm in advisories.chunks_by(forecast => forecast.storm) {
    for town in coast {
      for forecast in storm {
        for spell in exposure.spells(forecast, town, strength) {
          if spell.exposure is :outside { continue }
          through = time_cell(spell.last)
            + (if spell.last == forecast.end() { " (forecast ends)" } else { "" })
          rows.push(
            town_cells(forecast, town) + [spell.exposure.name, time_cell(spell.first), through]
          )
        }
      }
    }
  }

  unicode.format_table(rows, [])
}

fn town_cells(forecast: Advisory, town: Town) -> List<Text> {
  [forecast.storm.zero_pad(6), town.name, number_cell(forecast)]
}

fn number_cell(forecast: Advisory) -> Text {
  "{forecast.number.zero_pad(3)}{if flags.is_flagged(forecast) { "!" } else { "" }}"
}

fn time_cell(moment: Moment) -> Text {
  clock = time.time_of_day(moment)
  "{time.date(moment)} {clock.hour.zero_pad(2)}:{clock.minute.zero_pad(2)}"
}
