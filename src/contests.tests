import test_tabs { css }
import server/scenarios
import ./districts
import ./main { play }
import ./office { clerk, empty_office }

with scenarios

test "a clerk adds a contest, moves it to a district, and deletes it" with test_tabs {
  play(() => {
    office = empty_office()
    ids = ["1", "2", "3"].map(number => office.add_precinct(number))
    _ = office.add_district("North Ward", ids[..2])
    tab = clerk().open_tab("/office/{office.id}/contests")
    tab.click("New contest")
    tab.type("Office", "Council")
    tab.click("Add contest")
    expect tab.is_visible("Alder County · 3 precincts · 1 seat")

    tab.click("Edit contest")
    tab.type("Who votes in it", "North Ward")
    tab.type("Seats to fill", "2")
    tab.click("Save")
    expect tab.is_visible("North Ward · 2 precincts · 2 seats")

    tab.click("Delete contest")
    tab.click("Delete")
    expect tab.is_visible("There are no contests yet.")
  })
}

test "a clerk puts the contests in order" with test_tabs {
  play(() => {
    office = empty_office()
    ids = ["Mayor", "Sheriff", "Judge"].map(title => office.add_contest(title))
    tab = clerk().open_tab("/office/{office.id}/contests")
    tab.focus("Move Judge")
    for key in ["space", "up", "space"] { tab.press(key) }
    expect office.contests().map(it => copy it.details.title) == ["Mayor", "Judge", "Sheriff"]

    office.chief.send(Server.contests.move(office.id, ids[0], none))
    tab.reload()
    expect tab.texts(css(".entry a")) == ["Judge", "Sheriff", "Mayor"]
    expect office.chief.send(Server.contests.move(office.id, ids[0], "gone")) fails e
      and e.message == "The contests have changed. Try again."
  })
}

test "a title is used once in each area" {
  play(() => {
    office = empty_office()
    (water, fire) = (office.add_district("Water", []), office.add_district("Fire", []))
    _ = (office.add_contest("Director", water), office.add_contest("Director", fire))
    expect office.add_contest("director", fire) fails e and e.field == "title"
  })
}

test "a contest's district has to exist, and can't be deleted from under it" {
  play(() => {
    office = empty_office()
    expect office.add_contest("Director", "unknown") fails e and e.kind is :not_found
    _ = office.add_contest("Director", office.add_district("Water", []))
    deleting = Server.districts.delete(office.id, Seen.of(office.districts()[0]))
    expect office.chief.send(deleting) fails e
      and e.message == "Water votes for Director. Move or delete that contest first."
  })
}
