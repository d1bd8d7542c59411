import test_tabs { css, role }
import server/scenarios
import ./main { play }
import ./office { clerk, empty_office, precinct_numbered, proofreader, wait_past_election_day }

with scenarios

test "a clerk enters precincts one after another, and they're listed by number" with test_tabs {
  play(() => {
    tab = clerk().open_tab("/office/{empty_office().id}")
    tab.click("Precincts")
    expect tab.is_visible("There are no precincts yet.")
    tab.click("New precinct")
    for (number, name) in [("10", "Old Town"), ("9a", "Riverside"), ("9A ", "Hilltop")] {
      tab.type("Number", number)
      tab.type(role(:field, "Neighborhood"), name)
      tab.click("Add precinct")
    }

    expect tab.is_visible("There's already a precinct 9a.")
    tab.click("Done")
    expect tab.texts(css("tbody tr > :nth-child(1)")) == ["9a", "10"]
    expect tab.texts(css("tbody tr > :nth-child(2)")) == ["Riverside", "Old Town"]
  })
}

test "a clerk edits one precinct and deletes another, which a proofreader can't" with test_tabs {
  play(() => {
    office = empty_office()
    _ = (office.add_precinct("101"), office.add_precinct("102"))
    watching = proofreader().open_tab("/office/{office.id}/precincts")
    expect not watching.is_visible("New precinct") and not watching.is_visible("Edit precinct 101")

    tab = clerk().open_tab("/office/{office.id}/precincts")
    tab.click("Edit precinct 101")
    tab.type("Number", "103")
    tab.click("Save")
    tab.click("Delete precinct 102")
    tab.click("Delete")
    expect tab.texts(css("tbody tr > :nth-child(1)")) == ["103"]
  })
}

test "an edit from a screen that's out of date doesn't undo someone else's" {
  play(() => {
    office = empty_office()
    id = office.add_precinct("101")
    seen = copy office.chief.send(Server.precincts.list(office.id))[0]
    renumbering =
      Server.precincts.update(office.id, id, Edit.of(seen.details, precinct_numbered("102")))
    _ = clerk().send(renumbering)
    expect office.chief.send(renumbering) fails e and e.code == "changed_elsewhere"
    expect office.chief.send(Server.precincts.delete(office.id, Seen.of(seen))) fails e
      and e.code == "changed_elsewhere"
  })
}

test "an election that's over takes no more precincts" {
  play(() => {
    office = empty_office()
    wait_past_election_day()
    expect clerk().send(Server.precincts.add(office.id, precinct_numbered("101"))) fails e
      and e.message == "This election is over, so it can't be changed."
  })
}
