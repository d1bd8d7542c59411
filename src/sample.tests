import test_tabs { css }
import server/scenarios
import ./main { play }
import ./office { chief, clerk }

test "the chief loads a sample election, in which neighbors' ballots differ"
    with scenarios, test_tabs {
  play(() => {
    expect not clerk().open_tab("/office").is_visible("Load a sample election")
    tab = chief().open_tab("/office")
    tab.click("Load a sample election")
    expect tab.is_visible("Hidden from voters") and tab.count(css(".alert")) == 0
    expect tab.texts(css(".stats dd")) == ["0 of 11", "7", "1", "18", "0"]
    tab.click("Precinct 103")
    expect tab.texts(css(".paper h3")) == [
      "County Executive",
      "Sheriff",
      "Council Member",
      "Water Commissioner",
      "Measure A: Water Main Bond",
    ]
    expect tab.texts(css(".paper .name"))[..3]
      == ["June Lindqvist", "Marisol Vega", "Thomas Okafor"]
    expect tab.texts(css(".paper li small"))[..3]
      == ["Independent", "Harbor Party", "Prairie Party"]
    tab.click("Next")
    expect tab.texts(css(".paper h3"))
      == ["County Executive", "Sheriff", "Council Member", "School Board"]
    expect tab.texts(css(".paper .seats")).last() == "Vote for up to 2"
  })
}
