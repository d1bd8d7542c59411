import test_tabs { css }
import server/scenarios
import ./main { play }
import ./office { empty_office, proofreader, small_town }

with scenarios

test "each ballot has just the contests of the districts that its precinct is in" {
  play(() => {
    town = small_town()
    expect town.office.ballot("1") == "Mayor: Ada Ben Cy; Council: Di Ed"
    expect town.office.ballot("2") == "Mayor: Ben Cy Ada; Council: Ed Di; Water Board: Flo Gus"
    expect town.office.ballot("3") == "Mayor: Cy Ada Ben; Water Board: Gus Flo"
    expect town.office.ballot("4") == "Mayor: Ada Ben Cy"
  })
}

test "a proofreader goes through the ballots" with test_tabs {
  play(() => {
    tab = proofreader().open_tab("/office/{small_town().office.id}")
    expect tab.texts(css(".stats dd")) == ["0 of 4", "3", "0", "7", "0"]
      and tab.count(css(".alert")) == 0
    expect tab.texts(css("tbody tr > :nth-child(3)")) == ["2", "3", "2", "1"]
    expect not tab.is_visible("Mark as printed")
    tab.click("Precinct 2")
    expect tab.is_visible("Precinct 2 · Area 2")
    expect tab.texts(css(".paper h3")) == ["Mayor", "Council", "Water Board"]
    expect tab.texts(css(".paper .area")) == ["Alder County", "Ward", "Water"]
    expect tab.texts(css(".paper .name")) == ["Ben", "Cy", "Ada", "Ed", "Di", "Flo", "Gus"]
    tab.click("Next")
    expect tab.texts(css(".paper .name")) == ["Cy", "Ada", "Ben", "Gus", "Flo"]
    for _ in 0..2 { tab.click("Previous") }
    expect tab.is_visible("Precinct 1 · Area 1") and not tab.is_visible("Previous")
  })
}

test "the office is warned of empty contests and empty ballots" with test_tabs {
  play(() => {
    office = empty_office()
    tab = office.chief.open_tab("/office/{office.id}")
    expect tab.is_visible("No ballots yet")
    (one, _) = (office.add_precinct("1"), office.add_precinct("2"))
    _ = office.add_contest("Council", office.add_district("Ward", [one]))
    _ = office.add_contest("Director", office.add_district("Water", []), names: ["Flo"])
    _ = office.add_measure("Levy", office.add_district("Fire", []))
    tab.reload()
    expect tab.texts(css(".alert")) == [
      "Council (Ward) has nobody running.",
      "Director (Water) covers no precincts, so it's on no ballot.",
      "Levy (Fire) covers no precincts, so it's on no ballot.",
      "These precincts have no contests or measures: 2.",
    ]
  })
}

test "a proof code is the same in the list and on paper, and changes only with its ballot"
    with test_tabs {
  play(() => {
    town = small_town()
    tab = town.office.chief.open_tab("/office/{town.office.id}")
    before = tab.texts(css("tbody code"))
    town.office.add_candidate(town.council, "Late")
    tab.reload()
    after = tab.texts(css("tbody code"))
    expect before[0] != after[0] and before[1] != after[1] and before[2..] == after[2..]
    tab.click("Precinct 2")
    expect tab.texts(css(".paper footer")) == ["Proof code {after[1]}"]
  })
}
