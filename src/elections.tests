import test_tabs { css }
import server/scenarios { anonymous }
import ./candidates
import ./main { play }
import ./office {
  chief, clerk, day, election_on, empty_office, in_words, proofreader, small_town,
  wait_past_election_day,
}
import ./records { CandidateDetails }
import ./voters

with scenarios

test "a clerk adds an election, and corrects its title" with test_tabs {
  play(() => {
    tab = clerk().open_tab("/office")
    expect tab.is_visible("There are no elections yet.")
    tab.click("New election")
    tab.type("Title", "Genral Election")
    tab.type("County or city", "Alder County")
    tab.type("Election day", "2026-11-02")
    tab.click("Add election")
    expect tab.is_visible("That date has already passed.")
    tab.type("Election day", "2027-11-02")
    tab.click("Add election")
    tab.click("Edit election")
    tab.type("Title", "General Election")
    tab.click("Save")
    expect tab.texts(css("h1")) == ["General Election"]
    expect tab.is_visible("Alder County · Tuesday, November 2, 2027")
    expect not tab.is_visible("Publish") and not tab.is_visible("Delete election")
  })
}

test "the chief publishes an election, hides it and deletes it" with test_tabs {
  play(() => {
    town = small_town()
    town.office.withdraw(town.mayor, "Ada")
    office = town.office
    tab = office.chief.open_tab("/office/{office.id}")
    tab.click("Publish")
    tab.click("Publish now")
    expect tab.is_visible("Published") and office.election().is_published
    tab.click("Hide")
    tab.click("Hide now")
    expect tab.is_visible("Hidden from voters")
    tab.click("Delete election")
    tab.click("Delete for good")
    expect tab.address() == "/office" and tab.is_visible("There are no elections yet.")
  })
}

test "the server refuses what a role's page doesn't offer" {
  play(() => {
    (office, cleo) = (empty_office(), clerk())
    expect proofreader().send(Server.elections.add(election_on("2027-05-04"))) fails e
      and e.message == "Only a clerk can change an election."
    expect cleo.send(Server.elections.set_published(office.id, true)) fails e
      and e.kind is :forbidden
    expect cleo.send(Server.elections.delete(Seen.of(office.election()))) fails e
      and e.kind is :forbidden
  })
}

test "election day lasts until it has ended in every time zone" {
  noon = time.parse("2027-03-10T12:00:00Z") else panic("that's a time")
  expect not has_passed(day("2027-03-09"), noon - 1s) and has_passed(day("2027-03-09"), noon)
}

test "a hidden election that's over is only reopened by a new date, if nothing was printed" {
  play(() => {
    (town, is_printed) = (small_town(), each(false, true))
    if is_printed { town.office.print(["1"]) }
    wait_past_election_day()
    office = town.office
    expect office.add_precinct("5") fails e and e.message.starts_with("This election is over")

    moving_to = [election_on("2027-03-08"), election_on("2027-04-06")].map(
      it => Server.elections.update(office.id, Edit.of(election_on("2027-03-09"), it))
    )
    expect office.chief.post_call(moving_to[0]).status() == 400
    expect office.chief.post_call(moving_to[1]).status() == if is_printed { 400 } else { 200 }
    expect office.election().is_over == is_printed
  })
}

const hide_first = "a chief clerk has to hide it first"

test "a past election that voters see can't be edited or deleted" {
  play(() => {
    (town, cleo) = (small_town(), clerk())
    (office, details) = (town.office, election_on("2027-03-09"))
    office.publish()
    seen_earlier = office.election()
    wait_past_election_day()
    ballots = town.precincts.map(it => anonymous().send(Server.voters.sample_ballot(office.id, it)))
    lines = cleo.send(Server.history.list(office.id, none))

    for who in [cleo, office.chief] {
      for wanted in [
        ElectionDetails { ..details, title: "Fall Election" },
        ElectionDetails { ..details, jurisdiction: "Birch County" },
        election_on("2027-04-06"),
      ] {
        expect who.send(Server.elections.update(office.id, Edit.of(details, wanted))) fails e
          and e.message.contains(hide_first)
      }
    }

    for seen in [office.election(), seen_earlier] {
      expect office.chief.send(Server.elections.delete(Seen.of(seen))) fails e
        and e.message.contains(hide_first)
    }

    expect town.precincts.map(it => anonymous().send(Server.voters.sample_ballot(office.id, it)))
      == ballots
    expect cleo.send(Server.history.list(office.id, none)) == lines
  })
}

test "a form that was opened before the day ended is refused, and isn't offered again"
    with test_tabs {
  play(() => {
    office = empty_office()
    office.publish()
    scenarios.wait(218h)  // It's over in another hour.
    (editing, deleting) =
      (clerk().open_tab("/office/{office.id}"), office.chief.open_tab("/office/{office.id}"))
    editing.click("Edit election")
    editing.type("Election day", "2027-04-06")
    deleting.click("Delete election")
    scenarios.wait(1h)
    editing.click("Save")
    expect editing.screen().contains(hide_first)

    // The page keeps itself up to date, so the question goes away with its button.
    expect not deleting.is_visible("Delete for good")
    editing.click("Cancel")
    for tab in [editing, deleting] {
      expect not tab.is_visible("Edit election") and not tab.is_visible("Delete election")
    }

    expect office.election().details == election_on("2027-03-09")
    deleting.click("Hide")
    deleting.click("Hide now")
    expect deleting.is_visible("Edit election") and deleting.is_visible("Delete election")
  })
}

test "the refusal says to hide a past election unless it's printed, even to a form that's stale" {
  play(() => {
    (town, is_printed) = (small_town(), each(false, true))
    (office, seen) = (town.office, town.office.election())
    if is_printed { office.print(["1"]) }
    office.publish()
    wait_past_election_day()
    why = if is_printed { "Ballots are already printed" } else { hide_first }
    for was in [seen.details, election_on("2027-03-02")] {
      postponing = Server.elections.update(office.id, Edit.of(was, election_on("2027-04-06")))
      expect office.chief.send(postponing) fails e and e.message.contains(why)
    }

    expect office.chief.send(Server.elections.delete(Seen.of(seen))) fails e
      and e.message.contains(why)
  })
}

test "once a past election is hidden, it can be put right and published again, or deleted" {
  play(() => {
    (town, doomed, cleo) = (small_town(), empty_office(), clerk())
    office = town.office
    for it in [office, doomed] { it.publish() }
    wait_past_election_day()
    for it in [office, doomed] { it.chief.send(Server.elections.set_published(it.id, false)) }
    doomed.chief.send(Server.elections.delete(Seen.of(doomed.election())))

    postponing = Edit.of(election_on("2027-03-09"), election_on("2027-04-06"))
    _ = cleo.send(Server.elections.update(office.id, postponing))
    _ = cleo.send(Server.candidates.add(office.id, town.mayor, CandidateDetails { name: "Zed" }))
    expect office.history()[..3] == [
      "cleo added Zed to Mayor (Alder County)",
      "cleo changed the election to Spring Election, Alder County, on 2027-04-06",
      "Chief Clerk hid the election from voters",
    ]

    reading = Server.voters.sample_ballot(office.id, town.precincts[3])
    expect anonymous().send(Server.voters.directory(none)) is none
    expect anonymous().send(reading) fails e and e.kind is :not_found
    office.publish()
    expect in_words(anonymous().send(reading).ballot) == "Mayor: Zed Ada Ben Cy"
  })
}

test "deleting an election leaves the others as they were" {
  play(() => {
    (kept, doomed) = (small_town(), small_town())
    for town in [kept, doomed] { town.office.withdraw(town.mayor, "Ada") }
    before = kept.office.proof_of("2")
    doomed.office.chief.send(Server.elections.delete(Seen.of(doomed.office.election())))
    expect kept.office.proof_of("2") == before
  })
}
