// ## Any sheet

test "any text is either read or refused" (text: Text) {
  arrivals = read_sheet(text) catch refusal {
    expect refusal.kind is :invalid
    return
  }

  expect arrivals.all(it => not it.details.number.is_blank())
}

table Wording | text: Str {
  blank       | ""
  plain       | "Oak St"
  ditto       | "\""
  opening     | "\"The Flats"
  closing     | "Pier 9\""
  nickname    | "\"Big\" Hill"
  inside      | "The \"Old\" Hall"
  two_lines   | "Room 4\n12 Main St"
  both        | "Pier 9\"\nGate \"B\""
}

// The cells that follow a precinct's number and neighborhood.
data SheetRow { polling_place: Wording, streets: Wording, district: Wording }

fn SheetRow.cells(self, number: Int) -> List<Text> {
  ["{number}", "Area", @polling_place.text, @streets.text, @district.text]
}

pub fn copied(sheet: [List<Text>]) -> Text {
  sheet.map(cells => cells.map(cell => copied_cell(cell)).join("\t")).join("\r\n")
}

// A spreadsheet quotes a cell that has a line break, and copies any other as it is.
fn copied_cell(cell: Str) -> Text {
  if cell.contains("\n") { "\"" + cell.replace("\"", "\"\"") + "\"" } else { cell }
}

fn cells_of(arrival: Arrival) -> List<Text> {
  PrecinctDetails { number, name, polling_place, streets } = arrival.details
  [number, name, polling_place, streets, arrival.districts.join("; ")]
}

test "each row of a sheet becomes one precinct with its own cells, or the row at fault is named" (
  rows: [SheetRow; 3],
) {
  sheet = List.filled_by(rows.size, at => rows[at].cells(at + 1))
  if sheet.find_where(
    cells => cells.any(it => it == Wording.ditto.text or it == Wording.opening.text)
  ) is some(at) {
    expect read_sheet(copied(sheet)) fails e and e.message.starts_with("Line {at + 1} ")
    return
  }

  arrivals = read_sheet(copied(sheet))

  // A district's name is put on one line.
  expect arrivals.map(it => cells_of(it)) == sheet.map(it => it[..4] + [it[4].replace("\n", " ")])
}

// None of these is a letter or a digit to a reader, though Unicode calls the last two letters.
table Mark | text: Str {
  straight | "\""
  single   | "'"
  curly    | "”"
  ditto    | "\u{3003}"
  dash     | "—"
  arrow    | "↑"
  equals   | "="
  spaced   | ". ."
  accent   | "\u{301}"
  hidden   | "\u{200b}"
  modifier | "\u{2ba}"
  filler   | "\u{3164}"
}

type Column = Int where 1 <= it <= 6

// Line 3 of this sheet has `cell`.
fn sheet_with(cell: Str, column: Column) -> Text {
  var sheet: List<List<Text>> = [
    ["Precinct", "#", "-", "", "Ward", "School"],
    ["1", "Area", "Room 4\n12 Main St", "", "1", "1"],
    ["2", "Area", " ", "Oak St", "2", "2"],
    ["3", "Area", "Hall", "Elm St", "3", "3"],
  ]

  sheet[2][column - 1] = cell
  copied(sheet)
}

fn is_refused_at(sheet: Str, column: Column) -> Bool {
  _ = read_sheet(sheet) catch refusal {
    return refusal.message.starts_with("Line 3 ") and refusal.message.contains("column {column}.")
  }

  false
}

test "a precinct's cell needs a letter or a digit, whatever marks it has" (
  first: Mark,
  more: [Mark?; 2],
  column: Column,
) {
  marks = first.text + more.map(it => Text(it?.text else "")).join("")
  expect is_refused_at(sheet_with(marks, column), column)
  for word in ["a", "7", "Ж", "北", "\u{2163}"] {
    expect read_sheet(sheet_with("{word}{marks}", column)).size == 3
  }
}

test "no punctuation mark or symbol is taken as a cell" (mark: Char, column: Column) {
  if unicode.is_punctuation_or_symbol(mark) {
    expect is_refused_at(sheet_with("{mark}", column), column)
  }
}

table Heading   | text: Str         | is_usual: Bool {
  bare          | "Precinct"        | true
  number        | "Number"          | true
  spelled_out   | "PRECINCT NUMBER" | true
  abbreviated   | "Pct. No."        | true
  sign          | "Precinct #"      | true
  from_database | "precinct_id"     | true
  division      | "Division"        | false
  census        | "VTD"             | false
}

// Some of these resemble a heading, and some counties give their precincts no digits.
table Numbering | prefix: Str | has_digits: Bool {
  digits        | ""          | true
  labeled       | "Precinct " | true
  lettered      | "Precinct " | false
  coded         | "NO"        | false
}

fn Numbering.of(self, at: Int) -> Text {
  "{@prefix}{if @has_digits { ["101", "2B", "3-1"][at] } else { ["A", "B", "C"][at] }}"
}

test "a heading is never a precinct, and a precinct is never a heading" (
  heading: Heading?,
  numbering: Numbering,
  has_blank_row: Bool,
  is_repeated: Bool,
) {
  // Nothing tells an unusual heading from a precinct that has no digits either.
  is_usual = heading?.is_usual else true
  if not is_usual and not numbering.has_digits { return }

  numbers = List.filled_by(3, at => numbering.of(at))
  var lines = numbers.map(number => "{number}\tArea")
  if heading is some(first_cell) {
    if is_repeated { lines.insert(2, "{first_cell.text}\tName") }
    lines.insert(0, "{first_cell.text}\tName")
  }

  if has_blank_row { lines.insert(0, "\t") }
  arrivals = read_sheet(lines.join("\n")) catch refusal {
    expect not is_usual and refusal.message.contains("looks like a heading")
    return
  }

  expect arrivals.map(it => Text(it.details.number)) == numbers
}

// ## Any district columns

// A column's heading, and what it puts in front of a code.
pub table Label | text: Str       | prefix: Str? {
  council       | "Council"       | "Council"
  capitals      | " COUNCIL "     | "COUNCIL"
  two_lines     | "School\nBoard" | "School Board"
  water         | "Water"         | "Water"
  blank         | ""              | none
  invisible     | "\u{200b}"      | none
}

pub table DistrictCell | text: Str         | is_code: Bool {
  empty                | ""                | false
  digit                | "1"               | true
  padded               | "07"              | true
  lettered             | "12A"             | true
  letter               | "b"               | true
  accented             | "E\u{301}"        | true
  marked               | "1\u{200b}"       | true
  in_full              | "Council 1"       | false
  lookalike            | "council 1\u{ad}" | false
  two_letters          | "NW"              | false
  letter_first         | "A2"              | false
  ordinal              | "2nd"             | false
  hyphenated           | "1-2"             | false
  sign                 | "#1"              | false
}

// One district column's part of a precinct's row, and of the heading row just above that.
pub data Entry { label: Label, cell: DistrictCell }

// `is_headed` says which of the precincts have a heading row above them. A spreadsheet may leave
// out the empty cells at the end of a row.
pub fn sheet_of(is_headed: [Bool; 3], columns: [[Entry; 3]]) -> Text {
  var sheet = List<List<Text>>()
  for at in 0..3 {
    heading: List<Text> = ["Precinct", "", "", ""]
    precinct: List<Text> = ["{at}", "Area", "", ""]
    if is_headed[at] {
      sheet.push(heading + columns.map(it => Text(it[at].label.text)))
    }

    sheet.push(precinct + columns.map(it => Text(it[at].cell.text)))
  }

  for edit cells in sheet {
    while cells.last() == "" { _ = cells.pop() }
  }

  copied(sheet)
}

test "a code takes the nearest heading above it, and any other cell keeps its name" (
  is_headed: [Bool; 3],
  column: [Entry; 3],
) {
  sheet = sheet_of(is_headed, [column])
  var wanted = List<Text>(), prefix: Str? = none, line = 0
  for at, entry in column {
    line += if is_headed[at] { 2 } else { 1 }
    if is_headed[at] { prefix = entry.label.prefix }
    if not entry.cell.is_code {
      wanted.push(entry.cell.text)
    } else if prefix is some(heading) {
      wanted.push("{heading} {entry.cell.text}")
    } else {
      expect read_sheet(sheet) fails e and e.message.starts_with("Line {line} ")
      return
    }
  }

  expect read_sheet(sheet).map(it => it.districts.join("; ")) == wanted
}

test "one name can't be in two columns of a row, or move to another under a new heading" {
  for (rows, why) in [
    ("5|Docks|||Fire||fire", "\"fire\" is in columns 5 and 7"),
    ("Pct||||Ward|Ward\n5|Docks||||1\n6|Mill|||1", "\"Ward 1\" is in columns 5 and 6"),
    ("Pct||||Ward\n5|Docks|||1\nPct|||||Ward\n6|Mill||||1", "\"Ward 1\" is in columns 5 and 6"),
  ] {
    expect read_sheet(rows.replace("|", "\t")) fails e and e.message.starts_with(why)
  }
}
