// Reading a pasted sheet of precincts. Its columns are the number, the neighborhood, the polling
// place, the streets, and then any districts.
import calls
import unicode
import ./names
import ./records { Name, Note, PrecinctDetails, PrecinctNumber }
import ./spreadsheet
import ./spreadsheet { Cell }

// A precinct that's yet to be added, and the names of its districts.
pub data Arrival { details: PrecinctDetails, districts: List<Name> }

const first_district = 4

// A sheet that has several faults is refused for the first that this comes to.
pub fn read_sheet(text: Str) -> List<Arrival> {
  var arrivals = List<Arrival>(), columns = DistrictColumns {}
  for index, row in spreadsheet.rows_of(text) {
    (line, cells) = (index + 1, row.map(cell => Text(unicode.trim(cell.text))))
    if cells.all(cell => cell.is_empty()) { continue }
    is_precinct = not is_heading(cells[0])
    check_cells(line, row, is_precinct)
    if is_precinct {
      arrivals.push(read_precinct(line, cells, columns.names_in(line, cells)))
    } else {
      columns.heading = cells
    }
  }

  check_first_row(arrivals)
  arrivals
}

fn refusal(why: Str) -> calls.CallError { calls.invalid(why, field: "rows") }

// A heading may be only marks, as "#" is.
fn check_cells(line: Int, row: [Cell], is_precinct: Bool) {
  for at, cell in row {
    fault = match cell.flaw {
      some(:stray_quote) => "a quotation mark that hides where a cell ends"
      some(:only_marks) if is_precinct => "a cell with no letter or digit"
      else => continue
    }

    fail refusal(
      "Line {line} has {fault}, in column {at + 1}. Write the cell out, or leave it empty."
    )
  }
}

// ## Precincts

fn read_precinct(line: Int, cells: [Text], districts: [Text]) -> Arrival {
  arrival_of(cells, districts) else fail refusal(
    "Line {line} needs a number and a neighborhood with a tab between them, and no cell that's too long."
  )
}

// A name is edited in a field of one line, which would drop a line break and join the words.
fn arrival_of(cells: [Text], districts: [Text]) -> Arrival? {
  details = PrecinctDetails {
    number: try PrecinctNumber.of(names.on_one_line(try cells.get(0))),
    name: try Name.of(names.on_one_line(try cells.get(1))),
    polling_place: try Note.of(cells.get(2) else ""),
    streets: try Note.of(cells.get(3) else ""),
  }

  var arrival = Arrival { details, districts: [] }
  for name in districts { arrival.districts.push(try Name.of(name)) }
  arrival
}

// ## Headings

fn is_heading(first_cell: Str) -> Bool {
  var title = names.key_of(first_cell)
  for mark in [" ", ".", "_", "#"] { title = title.replace(mark, "") }
  rest = title.strip_prefix("precinct") else title.strip_prefix("pct") else return title == "number"
  rest is "" | "number" | "num" | "no" | "id" | "code" | "name"
}

// If only the first number has no digit, it may be a heading that we don't know, or a precinct such
// as "Absentee". Either guess could be wrong, so the clerk is asked.
fn check_first_row(arrivals: [Arrival]) {
  first = arrivals.first()?.details.number else return
  others = arrivals.filter(it => it.details.number != first)
  if not has_digit(first)
      and not others.is_empty()
      and others.all(it => has_digit(it.details.number)) {
    fail refusal(
      "The row for \"{first}\" looks like a heading. Leave it out, or if it's a precinct, put it last."
    )
  }
}

fn has_digit(number: Str) -> Bool { number.bytes.any(byte => byte.is_digit()) }

// ## Districts

// What the rows so far have said about the district columns.
data DistrictColumns {
  heading: List<Text> = [],           // the nearest heading row above
  column_of: Map<Text, Int> = Map(),  // where each district was first seen, by its name's key
}

// The names of the districts in a precinct's row.
fn DistrictColumns.names_in(edit self, line: Int, cells: [Text]) -> List<Text> {
  var found = List<Text>()
  for at in first_district..cells.size {
    if cells[at].is_empty() { continue }
    name = district_name(cells[at], @heading.get(at) else "") else fail refusal(
      "Line {line} has just \"{cells[at]}\" in column {at + 1}, with no heading to say what kind of district that is. Write the district's name in full, or put a heading row above it that starts with \"Precinct\" and names that column."
    )
    @keep_to_one_column(name, at + 1)
    found.push(name)
  }

  found
}

// An import finds a district by this same key, so two columns can't feed one.
fn DistrictColumns.keep_to_one_column(edit self, name: Str, column: Int) {
  first = @column_of.get_or_insert(names.key_of(name), column)
  if first != column {
    fail refusal(
      "\"{name}\" is in columns {min(first, column)} and {max(first, column)}, which would make one district out of two. Give each column's districts names of their own."
    )
  }
}

// A code says which district only together with its column's heading, so it's none without one.
fn district_name(cell: Str, heading: Str) -> Text? {
  if not is_code(cell) { return names.on_one_line(cell) }
  if names.key_of(heading).is_empty() { return none }
  names.on_one_line("{heading} {cell}")
}

// A code is digits, digits and then one letter, or one letter.
fn is_code(cell: Str) -> Bool {
  key = unicode.nfc(names.key_of(cell))
  (_, rest) = unicode.split_prefix_where(key, unicode.is_digit)
  (letters, others) = unicode.split_prefix_where(rest, unicode.is_letter)
  not key.is_empty() and letters.char_count() <= 1 and others.is_empty()
}
