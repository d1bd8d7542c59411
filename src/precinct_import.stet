// Adding many precincts at once, with their districts, from a spreadsheet or another election.
import calls
import unicode
import server/backend { Tx, User }
import ./access
import ./history
import ./names
import ./plans { Plan }
import ./rebuild
import ./records { District, Name, Note, Precinct, PrecinctDetails, PrecinctNumber }
import ./spreadsheet
import ./state { State, differs_only_under }

data Arrival { details: PrecinctDetails, districts: List<Name> }

// Both of these return how many were added. If any precinct is refused, none is added.
export mutation from_sheet(edit db: State, edit tx: Tx, election_id: Text, rows: Text) -> Int {
  plan = access.plan_to_change(db, tx, election_id, :enter)
  add_all(edit db, edit tx, plan, read_sheet(rows), "a spreadsheet")
}

export mutation from_election(
  user: User,
  edit db: State,
  edit tx: Tx,
  election_id: Text,
  source_id: Text,
) -> Int {
  plan = access.plan_to_change(db, tx, election_id, :enter)
  source = access.plan(db, user, source_id)
  arrivals = source.precincts.map(precinct => Arrival {
    details: precinct.details,
    districts: source.districts.filter(it => it.precincts.has(precinct.id)).map(it => copy it.name),
  })

  add_all(edit db, edit tx, plan, arrivals, source.election.details.title)
}

fn add_all(edit db: State, edit tx: Tx, plan: Plan, arrivals: [Arrival], source: Str) -> Int {
  check_numbers(plan, arrivals)
  election_id = plan.election.id
  var districts = Map.of(plan.districts, it => (names.key_of(it.name), copy it))
  for arrival in arrivals {
    invariant differs_only_under(db.precincts, (old db).precincts, election_id)

    id = tx.new_id()
    db.precincts.put((election_id, id), Precinct { id, details: arrival.details })
    for name in arrival.districts {
      new_district = District { id: tx.new_id(), name, precincts: Set() }
      _ = districts.get_or_insert(names.key_of(name), new_district).precincts.add(id)
    }
  }

  for district in districts.values() {
    invariant differs_only_under(db.districts, (old db).districts, election_id)

    db.districts.put((election_id, district.id), district)
  }

  rebuild.ballots(edit db, tx, election_id)
  what = "added {arrivals.size.with_noun("precinct", "precincts")} from {source}"
  history.record(edit db, edit tx, election_id, what)
  arrivals.size
}

fn check_numbers(plan: Plan, arrivals: [Arrival]) {
  if arrivals.is_empty() { fail calls.invalid("There are no precincts there to add.") }
  var taken = Set.of(plan.precincts.map(it => names.key_of(it.details.number)))
  for arrival in arrivals {
    number = names.key_of(arrival.details.number)
    if taken.has(number) {
      fail calls.invalid(
        "Precinct {arrival.details.number} would be there twice, so nothing was added."
      )
    }

    _ = taken.add(number)
  }
}

// The cells are the number, the neighborhood, the polling place, the streets, and then any
// districts.
const first_district = 4

fn read_sheet(text: Str) -> List<Arrival> {
  var arrivals = List<Arrival>(), heading = List<Text>(), district_columns = Map<Text, Int>()
  for index, row in spreadsheet.rows_of(text) {
    var cells = row.map(cell => Text(unicode.trim(cell)))
    if cells.all(cell => cell.is_empty()) { continue }
    is_precinct = not is_heading(cells[0])
    for at, cell in row {
      fault = fault_in(cell, is_precinct) else continue
      fail calls.invalid(
        "Line {index + 1} has {fault}, in column {at + 1}. Write the cell out, or leave it empty.",
        field: "rows",
      )
    }

    if not is_precinct {
      heading = cells
      continue
    }

    for at in first_district..cells.size {
      if cells[at].is_empty() { continue }
      cells[at] = district_name(cells[at], heading.get(at) else "") else fail calls.invalid(
        "Line {index + 1} has just \"{cells[at]}\" in column {at + 1}, with no heading to say what kind of district that is. Write the district's name in full, or put a heading row above it that starts with \"Precinct\" and names that column.",
        field: "rows",
      )
      keep_to_one_column(edit district_columns, cells[at], at + 1)
    }

    arrival = read_row(cells) else fail calls.invalid(
      "Line {index + 1} needs a number and a neighborhood with a tab between them, and no cell that's too long.",
      field: "rows",
    )
    arrivals.push(arrival)
  }

  check_first_row(arrivals)
  arrivals
}

fn fault_in(cell: Str, is_precinct: Bool) -> Str? {
  if has_stray_quote(cell) { return "a quotation mark that hides where a cell ends" }
  if is_precinct and is_only_marks(cell) { return "a cell with no letter or digit" }
  none
}

// Such a cell may be a ditto mark, or a dash that means "none".
fn is_only_marks(cell: Str) -> Bool {
  not unicode.trim(cell).is_empty() and not cell.chars.any(char => is_letter_or_digit(char))
}

// Unicode's letters include some that look like a ditto mark, and some that can't be seen.
fn is_letter_or_digit(char: Char) -> Bool {
  match unicode.category(char) {
    :modifier_letter => false
    :decimal_number | :letter_number | :other_number => true
    else => unicode.is_letter(char) and not unicode.is_default_ignorable(char)
  }
}

// This may be what's left of a quoted cell that has been cut in half.
fn has_stray_quote(cell: Str) -> Bool { cell.starts_with("\"") and cell.count("\"") % 2 == 1 }

fn is_heading(first_cell: Str) -> Bool {
  var title = names.key_of(first_cell)
  for mark in [" ", ".", "_", "#"] { title = title.replace(mark, "") }
  rest = title.strip_prefix("precinct") else title.strip_prefix("pct") else return title == "number"
  rest is "" | "number" | "num" | "no" | "id" | "code" | "name"
}

// A code says which district only together with its column's heading, so it's none without one.
fn district_name(cell: Str, heading: Str) -> Text? {
  if not is_code(cell) { return names.on_one_line(cell) }
  if names.key_of(heading).is_empty() { return none }
  names.on_one_line("{heading} {cell}")
}

// A code is digits, digits and then one letter, or one letter.
fn is_code(cell: Str) -> Bool {
  key = unicode.nfc(names.key_of(cell))
  (_, rest) = unicode.split_prefix_where(key, unicode.is_digit)
  (letters, others) = unicode.split_prefix_where(rest, unicode.is_letter)
  not key.is_empty() and letters.char_count() <= 1 and others.is_empty()
}

// `columns` has the column that each name was first seen in. Its keys are those that `add_all`
// finds a district by, so two columns can't feed one.
fn keep_to_one_column(edit columns: Map<Text, Int>, name: Str, column: Int) {
  first = columns.get_or_insert(names.key_of(name), column)
  if first != column {
    fail calls.invalid(
      "\"{name}\" is in columns {min(first, column)} and {max(first, column)}, which would make one district out of two. Give each column's districts names of their own.",
      field: "rows",
    )
  }
}

// If only the first number has no digit, it may be a heading that we don't know, or a precinct such
// as "Absentee". Either guess could be wrong, so the clerk is asked.
fn check_first_row(arrivals: [Arrival]) {
  first = arrivals.first()?.details.number else return
  others = arrivals.filter(it => it.details.number != first)
  if not has_digit(first)
      and not others.is_empty()
      and others.all(it => has_digit(it.details.number)) {
    fail calls.invalid(
      "The row for \"{first}\" looks like a heading. Leave it out, or if it's a precinct, put it last.",
      field: "rows",
    )
  }
}

fn has_digit(number: Str) -> Bool { number.bytes.any(byte => byte.is_digit()) }

// A name is edited in a field of one line, which would drop a line break and join the words.
fn read_row(cells: [Text]) -> Arrival? {
  details = PrecinctDetails {
    number: try PrecinctNumber.of(names.on_one_line(try cells.get(0))),
    name: try Name.of(names.on_one_line(try cells.get(1))),
    polling_place: try Note.of(cells.get(2) else ""),
    streets: try Note.of(cells.get(3) else ""),
  }

  var districts = List<Name>()
  for cell in cells[min(first_district, cells.size)..] {
    if not cell.is_empty() { districts.push(try Name.of(cell)) }
  }

  Arrival { details, districts }
}
