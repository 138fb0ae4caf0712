// Words the cells of the tables.
import ./advisory { Advisory, number_text, storm_text, time_text }
import ./arrival { Prediction }
import ./flags
import ./record { Actual }
import ./shift { Shift }
import ./towns { Town }
import ./verdict { Verdict }

pub fn prediction_cell(predicted: Prediction) -> Text {
  claim (result == "none") == (predicted is :clear)
  claim if predicted is :unknown(_, _) { result.starts_with("unknown") }

  match predicted {
    :clear => "none"
    :already => "already inside"
    :at(moment) => time_text(moment)
    :unknown(earliest, latest) => unknown_cell(earliest, latest)
  }
}

pub fn actual_cell(actual: Actual) -> Text {
  claim (result == "none") == (actual is :not_yet)
  claim if actual is :unknown(_, _) | :no_record { result.starts_with("unknown") }

  match actual {
    :not_yet => "none"
    :at(moment) => time_text(moment)
    :unknown(earliest, latest) => unknown_cell(earliest, latest)
    :no_record => "unknown"
  }
}

fn unknown_cell(earliest: Moment, latest: Moment?) -> Text {
  match latest {
    some(last) => "unknown: {time_text(earliest)} to {time_text(last)}"
    none => "unknown: possible from {time_text(earliest)}"
  }
}

pub fn shift_cell(shifted: Shift) -> Text {
  claim (result == "first") == (shifted is :first)
  claim (result == "misdated") == (shifted is :misdated)

  // These words tell a reader that a threat is over, so nothing else may be printed as them.
  claim (result == "dropped") == (shifted is :dropped)
  claim (result == "ended") == (shifted is :ended)

  match shifted {
    :first => "first"
    :moved(by) => {
      if by.abs() < 1m { return "unchanged" }
      "{span_cell(by.abs())} {if by < 0s { "earlier" } else { "later" }}"
    }
    :new => "new"
    :dropped => "dropped"
    :not_covered => "not covered"
    :arrived => "arrived"
    :ongoing => "ongoing"
    :ended => "ended"
    :unknown => "unknown"
    :misdated => "misdated"
  }
}

expect shift_cell(:moved(0s)) == "unchanged"
expect shift_cell(:moved(25h + 5m)) == "25h05 later"

expect prediction_cell(:unknown(Moment.epoch(), Moment.epoch() + 90m))
  == "unknown: 1970-01-01 00:00 to 1970-01-01 01:30"

pub fn verdict_cell(judged: Verdict) -> Text {
  claim (result == "missed") == (judged is :missed)
  claim (result == "false alarm") == (judged is :false_alarm)

  match judged {
    :error(by) => {
      if by == 0s { return "exact" }
      "{span_cell(by.abs())} too {if by < 0s { "early" } else { "late" }}"
    }
    :missed => "missed"
    :false_alarm => "false alarm"
    :not_covered => "not covered"
    :unknown => "unknown"
    :misdated => "misdated"
  }
}

pub fn lead_cell(forecast: Advisory, actual: Actual) -> Text {
  claim (result == "-") == (actual is not :at(_))

  if actual is :at(time) { span_cell(time - forecast.issued) } else { "-" }
}

pub fn span_cell(span: Duration) -> Text {
  minutes = span / 1m
  "{minutes / 60}h{(minutes % 60).zero_pad(2)}"
}

pub fn town_cells(forecast: Advisory, town: Town) -> List<Text> {
  [storm_text(forecast.storm), town.name, number_cell(forecast)]
}

pub fn number_cell(forecast: Advisory) -> Text {
  claim if flags.is_flagged(forecast) { result.ends_with("!") }

  "{number_text(forecast.number)}{if flags.is_flagged(forecast) { "!" } else { "" }}"
}
