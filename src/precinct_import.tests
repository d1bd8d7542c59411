import test_tabs { css, role }
import server/scenarios
import ./elections
import ./main { play }
import ./office { Office, clerk, election_on, empty_office, sample_office, small_town }
import ./precinct_sheet { Entry, copied, sheet_of }
import ./precincts
import ./proofs

with scenarios

// Each district's name, and the numbers of its precincts.
fn borders(office: Office) -> List<Text> {
  listed = office.chief.send(Server.precincts.list(office.id))
  office.districts().map(district => {
    numbers = district.details.precincts.map(
      id => Text(listed.first_where(it => it.id == id)?.details.number else "missing")
    )
    "{district.details.name}: {numbers.sorted().join(" ")}"
  })
}

test "pasted precincts join their districts, and get their ballots" with test_tabs {
  play(() => {
    town = small_town()
    tab = clerk().open_tab("/office/{town.office.id}/precincts")
    tab.click("Import")
    expect tab.has_text(css("dialog ul"), "takes its column's heading in front")
    tab.type(
      "Rows",
      "Precinct\tName\n5\tHilltop\tThe library\tOak St\tward\t\tFire\n\n 6 \tDocks\n",
    )
    tab.click("Add precincts")
    expect tab.is_visible("Added 2 precincts.")
      and tab.is_visible("The library")
      and tab.is_visible("Oak St")
    expect borders(town.office) == ["Fire: 5", "Ward: 1 2 5", "Water: 2 3"]
    expect town.office.ballot("5") == "Mayor: Ben Cy Ada; Council: Di Ed"
      and town.office.ballot("6") == "Mayor: Cy Ada Ben"
  })
}

test "one bad line stops the whole paste, and says why" {
  play(() => {
    office = small_town().office
    for (rows, why) in [
      ("5\tHilltop\n6, Docks", "Line 2 needs"),
      ("5\tHilltop\n4\tDocks", "Precinct 4 would be there twice"),
      ("5a\tHilltop\n5A\tDocks", "Precinct 5A would be there twice"),
      ("\n\t\n", "There are no precincts"),
    ] {
      expect office.chief.send(Server.precinct_import.from_sheet(office.id, rows)) fails e
        and e.message.starts_with(why)
    }

    expect office.chief.send(Server.precincts.list(office.id)).size == 4
  })
}

test "a precinct joins its district, though the sheet has an extra space in the name" {
  play(() => {
    town = small_town()
    office = town.office
    _ = office.add_contest("Trustee", office.add_district("Fire Board", []), names: ["Hal"])
    _ = office.chief.send(Server.precinct_import.from_sheet(office.id, "5\tDocks\t\t\tFire  Board"))
    expect office.ballot("5") == "Mayor: Ben Cy Ada; Trustee: Hal"
  })
}

test "a sheet's heading doesn't become a precinct" {
  play(() => {
    office = small_town().office
    rows = "Precinct No.\tNeighborhood\tPolling place\tStreets\tCouncil\n5\tDocks\t\t\tWard"
    expect office.chief.send(Server.precinct_import.from_sheet(office.id, rows)) == 1
    expect borders(office) == ["Ward: 1 2 5", "Water: 2 3"]
  })
}

test "a polling place of two lines keeps its address when a clerk adds to it" with test_tabs {
  play(() => {
    office = empty_office()
    rows = "5\tDocks\t\"Room 4\n12 Main St\""
    _ = office.chief.send(Server.precinct_import.from_sheet(office.id, rows))
    tab = office.chief.open_tab("/office/{office.id}/precincts")
    tab.click("Edit precinct 5")
    field = role(:field, "Polling place")
    tab.type(field, "{tab.value(field)}, side door")
    tab.click("Save")
    expect office.chief.send(Server.precincts.list(office.id))[0].details.polling_place
      == "Room 4\n12 Main St, side door"
  })
}

test "ditto marks don't make one precinct out of two" {
  play(() => {
    office = small_town().office
    rows = "5\tHilltop\tThe library\tOak St\n6\tDocks\t\"\tElm St\tWard\n7\tMill\t\"\tAsh St\tWater"
    expect office.chief.send(Server.precinct_import.from_sheet(office.id, rows)) fails e
      and e.message.starts_with("Line 2 has a quotation mark")
    expect borders(office) == ["Ward: 1 2", "Water: 2 3"]
  })
}

// In these sheets, | stands for a tab.
const heading_row = "Precinct|Neighborhood|Polling place|Streets|Council|School"
const coded_rows = "101|North|Hall|Main St|1|2\n102|South|Gym|Oak St|2|1\n103|East|Gym|Elm St|1|1"

fn paste(office: Office, lines: [Str]) {
  rows = lines.join("\n").replace("|", "\t")
  _ = office.chief.send(Server.precinct_import.from_sheet(office.id, rows))
}

test "quotation marks in one row don't spoil another row's cell of two lines" {
  play(() => {
    office = empty_office()
    paste(office, ["1|A|\"Hall\nRoom 2\"|Main St", "2|B|The \"Old\" Hall|Oak St"])
    listed = office.chief.send(Server.precincts.list(office.id))
    expect listed.map(it => Text(it.details.polling_place)) == ["Hall\nRoom 2", "The \"Old\" Hall"]
  })
}

test "council district 1 isn't school district 1, and a later paste adds to each" {
  play(() => {
    office = empty_office()
    paste(office, [heading_row, coded_rows])
    expect borders(office)
      == ["Council 1: 101 103", "Council 2: 102", "School 1: 102 103", "School 2: 101"]
    _ = office.add_contest("Council Member", office.districts()[0].id, names: ["Di"])
    ballots = office.chief.send(Server.proofs.list(office.id))
    expect ballots.map(it => "{it.number} has {it.contest_count}")
      == ["101 has 1", "102 has 0", "103 has 1"]

    paste(office, [heading_row, "104|West|Hall|Ash St|2|Lakeside Schools"])
    expect borders(office) == [
      "Council 1: 101 103",
      "Council 2: 102 104",
      "Lakeside Schools: 104",
      "School 1: 102 103",
      "School 2: 101",
    ]
  })
}

fn is_untouched(office: Office) -> Bool {
  office.chief.send(Server.precincts.list(office.id)).is_empty()
    and office.districts().is_empty()
    and office.history().size == 1
}

test "a district's code is refused without a heading" {
  play(() => {
    office = empty_office()
    expect paste(office, [coded_rows]) fails e
      and e.message.starts_with("Line 1 ")
      and e.message.contains("heading row")
    expect is_untouched(office)
  })
}

test "a name that's in two district columns is refused" {
  play(() => {
    office = empty_office()
    rows =
      "101|North|Hall|Main St|District 1|District 2\n102|South|Gym|Oak St|District 3|district 1"
    expect paste(office, [heading_row, rows]) fails e
      and e.message.starts_with("\"district 1\" is in columns 5 and 6")
    expect is_untouched(office)
  })
}

test "a paste with two faults is refused for the one that's looked for first" {
  play(() => {
    office = empty_office()
    for (rows, why) in [
      ("1|A|||7|-", "Line 1 has a cell with no letter or digit, in column 6."),
      ("1|A|||7\n2|B|-", "Line 1 has just \"7\" in column 5"),
      ("1||||North|north", "\"north\" is in columns 5 and 6"),
      ("1|A\n1|B\n2|C|-", "Line 3 has a cell with no letter or digit, in column 3."),
      ("Division|Name\n1|A\n1|B", "The row for \"Division\" looks like a heading."),
    ] {
      expect paste(office, [rows]) fails e and e.message.starts_with(why)
      expect is_untouched(office)
    }
  })
}

test "a quotation mark that hides where a cell ends is refused in a heading too" {
  play(() => {
    expect paste(empty_office(), ["Precinct|\"Name", "1|A"]) fails e
      and e.message
        == "Line 1 has a quotation mark that hides where a cell ends, in column 2. Write the cell out, or leave it empty."
  })
}

test "a ditto mark of any shape is refused, and the cells can then be written out" {
  play(() => {
    office = sample_office()
    depot = "105|Depot|The Depot|Rail St|Council Ward 1"
    for mark in ["”", "“", "\u{3003}", "\u{2033}", "''", "-", "\"", "\"\""] {
      expect paste(office, [depot, "106|Yard|{mark}|Yard St|{mark}"]) fails e
        and e.message.starts_with("Line 2 ")
        and e.message.contains("column 3")
        and e.message.contains("Write the cell out")
        and e.message.contains("leave it empty")
    }

    expect office.chief.send(Server.precincts.list(office.id)).size == 11
    expect office.districts().size == 5
    paste(office, [depot, "106|Yard|The “Old” Hall|Yard St|Council Ward 1"])
    expect ["105", "106"].all(number => office.ballot(number).contains("Council Member"))
  })
}

test "a district that's saved as a code is copied to the next election as it is" {
  play(() => {
    (source, next) = (empty_office(), empty_office())
    _ = source.add_district("1", [source.add_precinct("101")])
    _ = next.chief.send(Server.precinct_import.from_election(next.id, source.id))
    paste(next, [heading_row, "102|South|Gym|Oak St|1"])
    expect borders(next) == ["1: 101", "Council 1: 102"]
  })
}

test "the next election starts from this one's precincts and districts" with test_tabs {
  play(() => {
    town = small_town()
    town.office.print(["2"])
    chief = town.office.chief
    next = Office { chief, id: chief.send(Server.elections.add(election_on("2027-11-02"))) }
    tab = chief.open_tab("/office/{next.id}/precincts")
    tab.click("Import")
    tab.click("From another election")
    tab.type("Copy from", "Spring Election, Mar 9, 2027")
    tab.click("Add precincts")
    expect tab.texts(css("tbody tr > :nth-child(1)")) == ["1", "2", "3", "4"]
    expect borders(next) == ["Ward: 1 2", "Water: 2 3"] and next.contests().is_empty()
    expect tab.is_visible("Delete precinct 2")
  })
}

test "whichever cell has two lines, the form that edits it keeps its words apart" with test_tabs {
  play(() => {
    office = empty_office()
    var cells: List<Text> = ["5 A", "Old Town", "Room 4", "Oak St", "Ward 1"]
    at = each(0..5)
    cells[at] = cells[at].replace(" ", "\n")
    _ = office.chief.send(Server.precinct_import.from_sheet(office.id, copied([cells])))

    tab = office.chief.open_tab("/office/{office.id}/precincts")
    tab.click(css("tbody button[aria-label^=Edit]"))
    var values = [
      "Number",
      "Neighborhood",
      "Polling place",
      "Streets that voters may search by",
    ].map(label => tab.value(role(:field, label)))
    tab.visit("/office/{office.id}/districts")
    tab.click(css(".district button[aria-label^=Edit]"))
    values = values + [tab.value(role(:field, "Name"))]
    expect values.map(it => it.replace("\n", " "))
      == ["5 A", "Old Town", "Room 4", "Oak St", "Ward 1"]
  })
}

// The districts that this sheet gives an empty election, or none if it's refused.
fn borders_from(sheet: Str) -> List<Text>? {
  office = empty_office()
  paste(office, [sheet]) catch refusal {
    expect refusal.kind is :invalid and is_untouched(office)
    return none
  }

  borders(office)
}

test "each column gives the districts that it would alone, unless two would share one" (
  is_reheaded: Bool,
  columns: [[Entry; 3]; 2],
) {
  set_time_limit(2m)
  play(() => {
    is_headed = [true, false, is_reheaded]
    together = borders_from(sheet_of(is_headed, columns))
    alone = columns.map(column => borders_from(sheet_of(is_headed, [column])))
    apart = alone.flat_map(it => it else [])
    distinct = Set.of(apart.map(it => names.key_of(it.cut(':').0)))
    is_clear = alone.all(it => it is not none) and distinct.size == apart.size
    expect together.map(it => it.sorted()) == if is_clear { some(apart.sorted()) } else { none }
  })
}
