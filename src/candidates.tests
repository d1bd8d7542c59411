import tasks
import test_tabs { css }
import server/scenarios
import ./main { play }
import ./office { clerk, empty_office }

with scenarios

test "a clerk enters candidates, corrects one and removes another" with test_tabs {
  play(() => {
    office = empty_office()
    tab = clerk().open_tab("/office/{office.id}/contests/{office.add_contest("Mayor")}")
    for name in ["Ada", "Ben", "Cy", "ada"] {
      tab.type("Candidate's name", name)
      tab.click("Add")
    }

    expect tab.is_visible("That name is already in this contest.")
    tab.click("Edit Cy")
    tab.type("Name", "Cyd")
    tab.type("Party", "Orchard Party")
    tab.click("Save")
    tab.click("Remove Ben")
    tab.click("Remove")
    expect tab.texts(css(".candidate strong")) == ["Ada", "Cyd"]
    expect tab.is_visible("Orchard Party")
  })
}

test "a clerk changes the starting order" with test_tabs {
  play(() => {
    office = empty_office()
    mayor = office.add_contest("Mayor", names: ["Ada", "Ben", "Cy"])
    tab = clerk().open_tab("/office/{office.id}/contests/{mayor}")
    tab.focus("Move Ada")
    for key in ["space", "down", "space"] { tab.press(key) }
    expect office.contest(mayor).candidates.map(it => copy it.details.name) == ["Ben", "Ada", "Cy"]
  })
}

test "clerks who enter candidates at once lose none, and repeat none" {
  play(() => {
    (office, clerks) = (empty_office(), ["cleo", "dan", "eve"].map(name => clerk(name)))
    mayor = office.add_contest("Mayor")
    names: List<Text> = ["Ada", "Ben", "Ada"]
    _ = tasks.map_index(3, i => {
      clerks[i].post_call(Server.candidates.add(office.id, mayor, CandidateDetails {
        name: names[i],
      }))
    })

    expect office.contest(mayor).candidates.map(it => copy it.details.name).sorted()
      == ["Ada", "Ben"]
  })
}

test "a candidate is added once, whatever the network does" with test_tabs {
  play(() => {
    office = empty_office()
    mayor = office.add_contest("Mayor")
    tab = office.chief.open_tab("/office/{office.id}/contests/{mayor}")
    tab.type("Candidate's name", "Ada")
    tab.set_network(each(:lost_request(1), :lost_reply(1)))
    tab.click("Add")
    scenarios.wait(45s)
    expect tab.texts(css(".candidate strong")) == ["Ada"] and tab.value("Candidate's name") == ""
  })
}
