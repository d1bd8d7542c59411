import test_tabs { css }
import server/scenarios
import ./main { play }
import ./office { clerk, empty_office, sample_office }
import ./precincts

with scenarios

test "a clerk draws districts that overlap, and the grid shows who is in each" with test_tabs {
  play(() => {
    office = empty_office()
    for number in ["1", "2", "3"] { _ = office.add_precinct(number) }
    tab = clerk().open_tab("/office/{office.id}/districts")
    for (name, inside) in [("Ward", ["1", "2"]), ("Water", ["1", "3"])] {
      tab.click("New district")
      tab.type("Name", name)
      for number in inside { tab.click("{number} Area {number}") }
      tab.click("Add district")
    }

    tab.click("Edit Water")
    tab.click("1 Area 1")
    tab.click("Save")
    expect tab.texts(css(".district p")) == ["2 of 3 precincts", "1 of 3 precincts"]
    expect tab.texts(css("tbody tr > :nth-child(2)")) == ["Inside", "Inside", ""]
    expect tab.texts(css("tbody tr > :nth-child(3)")) == ["", "", "Inside"]

    tab.click("Delete Ward")
    tab.click("Delete")
    expect tab.texts(css(".district h3")) == ["Water"]
  })
}

test "a district has each of its precincts once, and loses one that's deleted" {
  play(() => {
    office = empty_office()
    (one, two) = (office.add_precinct("1"), office.add_precinct("2"))
    _ = office.add_district("Ward", [two, one, two, "unknown"])
    expect office.districts()[0].details.precincts == [one, two]
    first = copy office.chief.send(Server.precincts.list(office.id))[0]
    office.chief.send(Server.precincts.delete(office.id, Seen.of(first)))
    expect office.districts()[0].details.precincts == [two]
  })
}

test "two districts can't have the same name" {
  play(() => {
    office = empty_office()
    _ = office.add_district("Ward", [])
    expect office.add_district("WARD ", []) fails e
      and e.message == "There's already a district with that name."
  })
}

test "a contest's form and a measure's offer every precinct, and then each district"
    with test_tabs {
  play(() => {
    (id, cleo) = (sample_office().id, clerk())
    for (screen, button, label, summary) in [
      (
        "contests/water_board",
        "Edit contest",
        "Who votes in it",
        "Alder County · 11 precincts · 1 seat",
      ),
      ("measures", "Edit Measure A", "Who votes on it", "Alder County · 11 precincts"),
    ] {
      tab = cleo.open_tab("/office/{id}/{screen}")
      tab.click(button)
      expect tab.value(label) == "water"
      expect tab.texts(css("dialog option")) == [
        "Every precinct",
        "Clearwater Water District",
        "Council Ward 1",
        "Council Ward 2",
        "Council Ward 3",
        "Riverbend School District",
      ]
      tab.type(label, "Every precinct")
      tab.click("Save")
      expect tab.is_visible(summary)
    }
  })
}
