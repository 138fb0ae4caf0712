// Lays out what each command prints.
import time
import unicode { Align }
import ./advisory { Advisory, Quarter, Reach, Strength }
import ./flags

pub fn decoded(advisories: [Advisory]) -> Text {
  var heading: List<Text> = ["storm", "adv", "time (UTC)", "hour", "lat", "lon"]
  for strength in Strength.all {
    for quarter in Quarter.all { heading.push("{strength.knots}{quarter.label}") }
  }

  var rows: List<List<Text>> = [heading]
  for forecast in advisories {
    for point in forecast.points {
      place: List<Text> = [
        forecast.storm.zero_pad(6),
        number_cell(forecast),
        time_cell(forecast.time_of(point)),
        "{point.hour}",
        degrees_cell(point.latitude, "N", "S"),
        degrees_cell(point.longitude, "E", "W"),
      ]

      rows.push(place + point.winds.map(reach_cell))
    }
  }

  unicode.format_table(rows, List.filled_by(heading.size, at => if at < 3 {
    Align.left
  } else {
    Align.right
  }))
}

fn number_cell(forecast: Advisory) -> Text {
  "{forecast.number.zero_pad(3)}{if flags.is_flagged(forecast) { "!" } else { "" }}"
}

fn time_cell(moment: Moment) -> Text {
  clock = time.time_of_day(moment)
  "{time.date(moment)} {clock.hour.zero_pad(2)}:{clock.minute.zero_pad(2)}"
}

fn degrees_cell(tenths: Int, positive: Str, negative: Str) -> Text {
  "{tenths.abs() / 10}.{tenths.abs() % 10}{if tenths < 0 { negative } else { positive }}"
}

fn reach_cell(reach: Reach) -> Text {
  mark = if reach.is_restored { "*" } else { "" }
  match reach.distance {
    :miles(miles) => "{mark}{miles}"
    :unknown => "{mark}?"
  }
}

expect degrees_cell(-5, "N", "S") == "0.5S"
