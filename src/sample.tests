import test_tabs { css, open_tab }
import server/scenarios
import ./main { play }
import ./office { chief, clerk, sign_in_by_form }

test "the chief loads a sample election, in which neighbors' ballots differ"
    with scenarios, test_tabs {
  play(() => {
    expect not clerk().open_tab("/office").is_visible("Load a sample election")
    tab = chief().open_tab("/office")
    tab.click("Load a sample election")
    expect tab.is_visible("Hidden from voters") and tab.count(css(".alert")) == 0
    expect tab.texts(css(".stats dd")) == ["0 of 11", "7", "1", "18", "0"]
    tab.click("Precinct 103")
    expect tab.texts(css(".paper h3")) == [
      "County Executive",
      "Sheriff",
      "Council Member",
      "Water Commissioner",
      "Measure A: Water Main Bond",
    ]
    expect tab.texts(css(".paper .name"))[..3]
      == ["June Lindqvist", "Marisol Vega", "Thomas Okafor"]
    expect tab.texts(css(".paper li small"))[..3]
      == ["Independent", "Harbor Party", "Prairie Party"]
    tab.click("Next")
    expect tab.texts(css(".paper h3"))
      == ["County Executive", "Sheriff", "Council Member", "School Board"]
    expect tab.texts(css(".paper .seats")).last() == "Vote for up to 2"
  })
}

test "README.md's example runs as it's shown" with scenarios, test_tabs {
  play(() => {
    tab = open_tab("/office")
    sign_in_by_form(tab, "admin", "a-password")
    for button in [
      "Load a sample election", "Publish", "Publish now", "Precinct 102", "Mark as printed",
      "Yes, mark as printed", "Contests", "County Executive", "Withdraw Marisol Vega",
    ] {
      tab.click(button)
    }

    tab.type("A note for voters, if any", "Moved away.")
    tab.click("Record withdrawal")

    voters = open_tab("/", browser: "voter")
    voters.type("Search for your precinct", "Ferry Rd")
    voters.click(css(".tile", showing: "Riverside"))
    expect voters.texts(css(".notice :is(strong, p)")) == [
      "Marisol Vega has withdrawn from the contest for County Executive (Alder County).",
      "This ballot was already printed, so the name is still on it.",
      "Moved away.",
    ]
    expect voters.texts(css(".paper .name")).has("Marisol Vega")

    voters.click("All precincts")
    voters.click(css(".tile", showing: "Old Town"))
    expect voters.has_text(css(".standing"), "This is a draft.")
    expect not voters.texts(css(".paper .name")).has("Marisol Vega")
  })
}
