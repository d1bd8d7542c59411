import calls { Edit }
import test_tabs { BrowserTab, css, open_tab }
import server/scenarios { anonymous, wait }
import ./main { play }
import ./office {
  Office, chief, election_on, empty_office, precinct_numbered, sample_office, small_town,
}
import ./precinct_import
import ./precincts
import ./proofs

with scenarios

test "a voter finds their precinct by its street, and reads its ballot" with test_tabs {
  play(() => {
    town = small_town()
    third = PrecinctDetails {
      ..precinct_numbered("3"),
      streets: "Élan Way, Oak Street",
      polling_place: "The library",
    }

    _ = town.office.chief.send(
      Server.precincts.update(
        town.office.id,
        town.precincts[2],
        Edit.of(precinct_numbered("3"), third),
      )
    )
    town.office.publish()

    tab = open_tab("/")
    expect tab.count(css(".tile")) == 4
    tab.type("Search for your precinct", each("nowhere", "library"))
    expect tab.has_text(css(".empty"), "No precinct matches.")
    tab.type("Search for your precinct", "12 way elan")
    expect tab.texts(css(".tile h2")) == ["Area 3"]
    tab.click(css(".tile"))
    expect tab.texts(css(".paper h3")) == ["Mayor", "Water Board"]
    expect tab.texts(css(".paper .name")) == ["Cy", "Ada", "Ben", "Gus", "Flo"]
    expect tab.has_text(css(".polling-place"), "The library")
    expect tab.has_text(css(".standing"), "This is a draft.")
  })
}

// Main St runs through the first two precincts.
fn search_among_streets() -> BrowserTab {
  office = empty_office()
  rows = "104A\tWest\t\tMain St\n104B\tEast\t\tMain St, 5th Ave\n7\tHills\t\t6th Ave, Route 9"
  _ = office.chief.send(Server.precinct_import.from_sheet(office.id, rows))
  office.publish()
  open_tab("/")
}

fn found_by(tab: BrowserTab, search: Str) -> List<Text> {
  tab.type("Search for your precinct", search)
  tab.texts(css(".tile h2"))
}

test "a house number with a letter doesn't pick one of a street's precincts" with test_tabs {
  play(() => {
    expect found_by(search_among_streets(), "4A Main St") == ["West", "East"]
  })
}

test "an address finds just its street's precincts, however its house number is written"
    with test_tabs {
  set_time_limit(2m)
  play(() => {
    tab = search_among_streets()
    for (street, precincts) in [
      ("Main St", "West East"), ("5th Ave", "East"), ("Route 9", "Hills"),
    ] {
      for digits in ["", "4", "7", "104", "2150"] {
        for shape in ["N", "NB", "N-12", "N 1/2", "N½", "#N", "# N", "N,", "WNS56"] {
          house = if digits.is_empty() { "" } else { shape.replace("N", digits) }
          for ending in ["", ".", ","] {
            search = "{house} {street}{ending}"
            expect (search, found_by(tab, search).join(" ")) == (search, precincts)
          }
        }
      }
    }

    expect found_by(tab, "104B") == ["East"] and found_by(tab, "Precinct 7") == ["Hills"]
  })
}

test "on the sample, an address finds its own street and no other" with test_tabs {
  play(() => {
    _ = sample_office()
    tab = open_tab("/")
    for (searches, precincts) in [
      ("4 Summit St|Pine Ave|Hollow St", ""),
      ("12 Main Street|12B Main St.|Court|Court Square", "Old Town"),
      ("Summit Avenue|Lark St, Fairview|fair|Precinct 203", "Fairview"),
      ("210 Route 9", "East Farms"),
    ] {
      for search in searches.split('|') {
        expect (search, found_by(tab, search).join(", ")) == (search, precincts)
      }
    }
  })
}

test "Chestnut St isn't Chestnut Avenue, and St Paul Rd is a road" with test_tabs {
  play(() => {
    office = empty_office()
    rows = "1\tHillside\t\tChestnut Avenue; Oak St\n2\tPark Place\t\t\"Chestnut St\nSt Paul Rd\""
    _ = office.chief.send(Server.precinct_import.from_sheet(office.id, rows))
    office.publish()
    tab = open_tab("/")
    for (searches, precincts) in [
      ("Chestnut St|9 chestnut street|St Paul Road|Park Pl", "Park Place"),
      ("Chestnut Ave", "Hillside"),
      ("Chestnut", "Hillside, Park Place"),
      ("Chestnut Oak|Chestnut Rd", ""),
    ] {
      for search in searches.split('|') {
        expect (search, found_by(tab, search).join(", ")) == (search, precincts)
      }
    }
  })
}

test "only the voters whose printed ballot has the name are given a notice" with test_tabs {
  play(() => {
    town = small_town()
    town.office.publish()
    town.office.print(["1", "3"])
    town.office.withdraw(town.council, "Di")

    tab = open_tab("/")
    expect tab.texts(css(".tile:has(.badge) h2")) == ["Area 1"] and tab.is_visible("1 notice")
    tab.click(css(".tile:has(.badge)"))
    expect tab.texts(css(".paper .name")) == ["Ada", "Ben", "Cy", "Di", "Ed"]
    expect tab.texts(css(".notice strong"))
      == ["Di has withdrawn from the contest for Council (Ward)."]
    expect tab.has_text(css(".standing"), "This ballot is printed.")

    tab.visit("/ballots/{town.office.id}/{town.precincts[1]}")
    expect tab.texts(css(".paper .name")) == ["Ben", "Cy", "Ada", "Ed", "Flo", "Gus"]
    expect tab.count(css(".notice")) == 0
  })
}

test "voters see nothing of an election until it's published" with test_tabs {
  play(() => {
    town = small_town()
    expect open_tab("/").has_text(css(".hero"), "No election has been published yet.")
    expect anonymous().send(Server.voters.directory(town.office.id)) fails e
      and e.kind is :not_found
    expect anonymous().send(Server.voters.sample_ballot(town.office.id, town.precincts[0])) fails e
      and e.kind is :not_found
    expect anonymous().send(Server.proofs.list(town.office.id)) fails e and e.kind is :signed_out
  })
}

test "voters are shown the next election first, and can go to the others" with test_tabs {
  play(() => {
    client = chief()
    for date in ["2027-11-02", "2027-03-02", "2027-06-08", "2027-03-03"] {
      Office { chief: client, id: client.send(Server.elections.add(election_on(date))) }.publish()
    }

    wait(96h)
    tab = open_tab("/")
    expect tab.has_text(css(".hero"), "Election day is Tuesday, June 8, 2027.")
    expect tab.texts(css(".list small")) == [
      "Alder County · November 2, 2027",
      "Alder County · March 3, 2027",
      "Alder County · March 2, 2027",
    ]
    tab.click(css(".list li:last-child a"))
    expect tab.has_text(css(".hero"), "Election day was Tuesday, March 2, 2027.")
  })
}
