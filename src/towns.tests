test "columns are found by name" {
  expect decode("longitude,name,people,latitude\n-175.2, Nukuʻalofa ,23000, -21.14\n")
    == [Town { name: "Nukuʻalofa", latitude: -21.14, longitude: -175.2 }]
}

test "a town has to have a name and be on the globe" {
  row = each(" ,0,0", "A,90.1,0", "A,0,-180.1", "A,NaN,0", "A,0,inf", "A,,0", "A,18S,0")
  expect decode("name,latitude,longitude\n{row}\n") fails csv.RecordError { line: 2, .. }
}

test "an empty line is blank, and so is a spreadsheet's row of empty cells" {
  expect decode("name,latitude,longitude\nA,0,0\n\n,,\r\n\r\nB,0,0").map(town => town.name)
    == ["A", "B"]
}

test "only one byte-order mark is dropped" {
  expect decode("\u{feff}name,latitude,longitude\n").is_empty()
  expect decode("\u{feff}\u{feff}name,latitude,longitude\n") fails csv.RecordError { line: 1, .. }
}

// Rows that only look blank.
table NearlyBlank | text: Str {
  space           | " "
  spaced_cell     | ", ,"
  tab             | ",,\t"
  quoted_space    | `," ",`
  quoted_comma    | `",",,`
  quoted_quote    | `"""",,`
  lone_return     | ",\r,"
}

// A blank row says whether each of its cells is quoted.
type BlankRow { cells: List<Bool>, ends_in_crlf: Bool }
type FewBlanks = List<BlankRow> where it.size <= 3
type RowIndex = Int where 0 <= it < 3

fn BlankRow.text(self) -> Text {
  row = @cells.map(is_quoted => if is_quoted { `""` } else { "" }).join(",")
  row + if @ends_in_crlf { "\r\n" } else { "\n" }
}

fn line_of_fault(text: Str) -> Int? {
  _ = decode(text) catch e {
    return match e {
      csv.ParseError(fault) => fault.line
      csv.RecordError(fault) => fault.line
      OpenCell(fault) => fault.line
    }
  }

  none
}

test "blank rows change nothing but the line numbers, and no other row is skipped" (
  blanks: [FewBlanks; 4],
  bad: (RowIndex, NearlyBlank)?,
  has_mark: Bool,
  has_last_end: Bool,
) {
  var text = if has_mark { "\u{feff}" } else { "" }, bad_line: Int? = none
  for at, row in ["name,latitude,longitude\n", "A,1,2\r\n", "B,3,4\n", ""] {
    for blank in blanks[at] { text.add(blank.text()) }
    if bad is some((before, kind)) and before == at {
      bad_line = text.count("\n") + 1
      text.add("{kind.text}\n")
    }

    text.add(row)
  }

  file = if has_last_end { text[..] } else { text.trim_end() }
  expect line_of_fault(file) == bad_line
  if bad is none {
    expect decode(file) == [
      Town { name: "A", latitude: 1.0, longitude: 2.0 },
      Town { name: "B", latitude: 3.0, longitude: 4.0 },
    ]
  }
}

test "a line that isn't CSV stops the reading before any ditto marks below it" {
  note = each(`5" pipe`, `"old" jetty`, "x\rB,0,0,x", "x\r\r")
  expect decode(
    "name,latitude,longitude,note\nA,0,0,{note}\nC,0,0,\"\nD,0,0,\"\n"
  ) fails csv.ParseError { line: 2, .. }
}
