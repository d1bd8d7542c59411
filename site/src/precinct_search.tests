fn finds(search: Str, streets: Str, neighborhood: Str = "Hillside", number: Str = "7") -> Bool {
  details = PrecinctDetails { number, name: neighborhood, streets }
  not matching([ListedPrecinct { id: "p", details, notice_count: 0 }], search).is_empty()
}

// Each of these has the letters of a kind of street inside it.
type Stem = chestnut | avery | garden

table Suffix | short: Str | long: Str {
  street     | "St"       | "Street"
  avenue     | "Ave"      | "Avenue"
  road       | "Rd"       | "Road"
}

table Ending | text: Str {
  bare       | ""
  period     | "."
  remark     | "(odd side)"
  no_break   | "\u{a0}"
}

table Separator | text: Str {
  comma         | ", "
  tight_comma   | ","
  semicolon     | ";"
  line_feed     | "\n"
  windows       | "\r\n"
  old_mac       | "\r"
  unicode_line  | "\u{2028}"
}

data Place { stem: Stem, suffix: Suffix, is_long: Bool }

fn Place.written(self) -> Text {
  "{@stem.name} {if @is_long { @suffix.long } else { @suffix.short }}"
}

test "an address finds a precinct just if it has that street, or is that neighborhood" (
  streets: [(Place, Ending); 3],
  separator: Separator,
  neighborhood: Place,
  sought: Place,
) {
  listed = streets.map(((street, ending)) => street.written() + ending.text).join(separator.text)
  places = streets.map(it => it.0) + [neighborhood]
  expect finds("12 {sought.written()}", listed, neighborhood: neighborhood.written())
    == places.any(it => it.stem == sought.stem and it.suffix == sought.suffix)
}

// A word of a search. The last few are in the precinct's number or neighborhood.
type Word = chestnut | avery | garden | nut | st | avenue | rd | precinct | hill | court

test "a search finds a precinct just if it would with only one of its streets" (
  streets: [Place; 3],
  separator: Separator,
  words: [Word?; 4],
) {
  search = words.filter_map(word => word?.name).join(" ")
  expect finds(search, streets.map(it => it.written()).join(separator.text), "Hill Ct")
    == streets.any(it => finds(search, it.written(), "Hill Ct"))
}

test "each kind of street matches itself, short or long, and no other" {
  spellings = [
    "St", "Street", "Ave", "Avenue", "Rd", "Road", "Dr", "Drive", "Ln", "Lane", "Ct", "Court", "Pl",
    "Place", "Sq", "Square", "Blvd", "Boulevard",
  ]

  for i, typed in spellings {
    for j, saved in spellings {
      expect finds("Oak {typed.upper_ascii()}.", "Oak {saved}") == (i / 2 == j / 2)
      expect not finds("Oak {typed}", "Oak {saved}ville, Oak 1{saved}, Oak {saved}ø")
    }
  }
}

test "a kind goes with the word before it, and a first word is never a kind" {
  expect finds("Dover Court Road", "Dover Ct Rd")
  expect not finds("Dover Court Road", "Court Rd", neighborhood: "Dover Court")
  expect finds("Park Pl, Oak Street", "Elm Rd, Oak St", neighborhood: "Park Place")
  expect not finds("Park St", "Oak St", neighborhood: "Park Place")
  expect not finds("Precinct 7 St", "Oak St", number: "7 St")
  expect finds("St", "Chestnut Ave") and not finds("12 Court", "Ivy Ct")
}

test "a precinct with no streets is found by its number or neighborhood" {
  expect finds("", "") and finds("precinct 7 hill", "") and not finds("Oak", "")
}

test "a street that's copied from the list with its separator is found" {
  expect finds("Oak St;", "Oak St; Elm Rd") and finds("Oak St,", "Oak St, Elm Rd")
}
