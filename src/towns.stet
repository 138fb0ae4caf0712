// Reads the CSV file of coastal towns.
import csv

pub type Name = Text where not it.is_blank(), "can't be blank"
pub type DegreesNorth = F64 where -90.0 <= it <= 90.0, "must be -90 to 90"
pub type DegreesEast = F64 where -180.0 <= it <= 180.0, "must be -180 to 180"
pub data Town { name: Name, latitude: DegreesNorth, longitude: DegreesEast }

Town is csv.Csv

pub data OpenCell { line: Int }

pub fn decode(text: Str) -> List<Town> {
  if first_open_cell(text) is some(cell) { fail cell }
  csv.decode<Town>(with_blank_rows_emptied(text), ',', csv.RecordOptions { trim_cells: true })
}

// Turns each blank row into an empty line, which `csv.decode` skips wherever it is, and still
// counts.
fn with_blank_rows_emptied(text: Str) -> Text {
  // This takes each line for a row, so `first_open_cell` has to have ruled out cells that span
  // lines.
  proved require first_open_cell(text) is none

  // `lines` drops a leading byte-order mark, and so does `csv.decode`. It's put back so that only
  // one is dropped, and a second one is still part of the first row.
  mark = if text.starts_with("\u{feff}") { "\u{feff}" } else { "" }
  rows =
    text.lines().map(row => if row.split(',').all(cell => cell is "" | `""`) { "" } else { row })

  // With just a line feed after it, a stray carriage return would become part of the line end.
  mark + rows.join("\r\n")
}

// CSV lets a quoted cell run on past the end of its line, where it would swallow the next towns.
// This only looks as far as the text is CSV, since `csv.decode` reports where it stops being so.
fn first_open_cell(text: Str) -> OpenCell? {
  for at, line in text.lines() {
    // A lone carriage return breaks a line inside quotes, and isn't CSV outside them.
    (row, after_return) = line.cut('\r')
    _ = csv.rows(row, ',') catch e {
      return if e.kind is :unclosed_quote { OpenCell { line: at + 1 } } else { none }
    }

    if after_return is not none { return none }
  }

  none
}
