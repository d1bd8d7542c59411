import calls { Edit }
import test_tabs { css }
import server/scenarios { kill, start }
import ./candidates
import ./contests
import ./districts { DistrictDetails }
import ./elections
import ./main { play }
import ./office { Town, clerk, election_on, precinct_numbered, small_town, wait_past_election_day }
import ./precincts
import ./records { CandidateDetails, ContestDetails, PrecinctDetails }

with scenarios

// Precinct 2 is in every contest.
fn town_in_print() -> Town {
  town = small_town()
  town.office.print(["2"])
  town
}

test "marking one ballot as printed changes no ballot" {
  play(() => {
    town = small_town()
    numbers = ["1", "2", "3", "4"]
    before = numbers.map(number => town.office.ballot(number))
    town.office.print([numbers[each(0..4)]])
    expect numbers.map(number => town.office.ballot(number)) == before
  })
}

test "not even the chief can change a contest that's on a printed ballot" {
  play(() => {
    town = town_in_print()
    (chief, id, mayor) = (town.office.chief, town.office.id, town.office.contest(town.mayor))
    ada = mayor.candidates[0]
    renaming = Edit.of(ada.details, CandidateDetails { name: "Adah" })
    retitling = Edit.of(mayor.details, ContestDetails { title: "King" })
    for reply in [
      chief.post_call(Server.candidates.add(id, mayor.id, CandidateDetails { name: "Late" })),
      chief.post_call(Server.candidates.update(id, mayor.id, ada.id, renaming)),
      chief.post_call(Server.candidates.move(id, mayor.id, ada.id, none)),
      chief.post_call(Server.candidates.remove(id, mayor.id, Seen.of(ada))),
      chief.post_call(Server.contests.update(id, mayor.id, retitling)),
      chief.post_call(Server.contests.delete(id, Seen.of(mayor))),
    ] {
      expect reply.contains("Mayor is on a printed ballot, so it can't be changed.")
    }
  })
}

test "a printed ballot can't gain a contest, lose one, or have them reordered" {
  play(() => {
    town = town_in_print()
    (chief, id, ward) = (town.office.chief, town.office.id, town.office.districts()[0].details)
    shrinking = Edit.of(ward, DistrictDetails { name: "Ward", precincts: town.precincts[..1] })
    for reply in [
      chief.post_call(Server.contests.add(id, ContestDetails { title: "Sheriff" })),
      chief.post_call(Server.contests.move(id, town.mayor, none)),
      chief.post_call(Server.districts.update(id, town.ward, shrinking)),
    ] {
      expect reply.contains("precinct 2 is already printed, so its contests and their order can't")
    }
  })
}

test "the other words on a printed ballot can't change either" {
  play(() => {
    town = town_in_print()
    (chief, id, ward) = (town.office.chief, town.office.id, town.office.districts()[0].details)
    precinct = copy chief.send(Server.precincts.list(id))[1]
    renaming = Edit.of(ward, DistrictDetails { ..ward, name: "Borough" })
    renumbering = Edit.of(precinct.details, precinct_numbered("9"))
    postponing = Edit.of(election_on("2027-03-09"), election_on("2027-03-16"))
    for reply in [
      chief.post_call(Server.districts.update(id, town.ward, renaming)),
      chief.post_call(Server.precincts.update(id, precinct.id, renumbering)),
      chief.post_call(Server.precincts.delete(id, Seen.of(precinct))),
      chief.post_call(Server.elections.update(id, postponing)),
      chief.post_call(Server.elections.delete(Seen.of(town.office.election()))),
    ] {
      expect reply.contains("already printed")
    }
  })
}

test "work that touches no printed ballot goes on" {
  play(() => {
    town = town_in_print()
    office = town.office
    moved = PrecinctDetails { ..precinct_numbered("2"), polling_place: "The library" }
    _ = office.chief.send(
      Server.precincts.update(office.id, town.precincts[1], Edit.of(precinct_numbered("2"), moved))
    )
    _ = office.add_contest("Fire Chief", office.add_district("Fire", town.precincts[3..]), names: [
      "Hal",
    ])
    _ = office.add_precinct("0")
    expect office.ballot("2") == "Mayor: Ben Cy Ada; Council: Ed Di; Water Board: Flo Gus"
    expect office.ballot("4").ends_with("Fire Chief: Hal")
    expect office.tops(town.mayor) == [2, 2, 1]
  })
}

test "an edit to one contest doesn't shuffle the drafts of another" {
  play(() => {
    town = small_town()
    town.office.print(["4"])
    town.office.add_candidate(town.council, "Late")
    expect town.office.ballot("1") == "Mayor: Ada Ben Cy; Council: Di Ed Late"
  })
}

test "once election day is over, nothing is printed and nobody withdraws" with test_tabs {
  play(() => {
    town = small_town()
    wait_past_election_day()
    expect town.office.print(["1"]) fails e and e.message.starts_with("This election is over")
    expect town.office.withdraw(town.mayor, "Ada") fails e
      and e.message.starts_with("This election is over")
    tab = town.office.chief.open_tab("/office/{town.office.id}")
    expect tab.is_visible("Over") and not tab.is_visible("Mark as printed")
    tab.visit("/office/{town.office.id}/contests/{town.mayor}")
    expect tab.count(css(".candidate")) == 3 and tab.count(css(".candidate button")) == 0
  })
}

test "nothing is marked if one of the ballots has changed since the chief saw it" {
  play(() => {
    town = small_town()
    printing = town.office.printing(["4", "1"])
    town.office.add_candidate(town.council, "Late")
    expect town.office.chief.send(printing) fails e
      and e.message == "The ballot for precinct 1 has changed since you saw it. Check it again."
    expect town.office.proof_of("4").summary.printed_at is none
  })
}

test "only the chief marks a ballot, once, and that outlasts a restart" {
  play(() => {
    town = small_town()
    expect clerk().send(town.office.printing(["1"])) fails e
      and e.message == "Only a chief clerk can mark ballots as printed."
    town.office.print(["1", "1"])
    first = town.office.proof_of("1")
    kill()
    scenarios.wait(1h)
    start([])
    town.office.print(["1"])
    expect first.summary.printed_at is not none and town.office.proof_of("1") == first
  })
}

test "a ballot with no contests can't be printed" {
  play(() => {
    town = small_town()
    deleting = Server.contests.delete(town.office.id, Seen.of(town.office.contest(town.mayor)))
    town.office.chief.send(deleting)
    expect town.office.print(["4"]) fails e and e.message.contains("has no contests")
  })
}

// ## Through the page

test "the chief ticks two ballots and marks them, which locks their contests" with test_tabs {
  play(() => {
    town = small_town()
    tab = town.office.chief.open_tab("/office/{town.office.id}")
    for row in [1, 4] { tab.click(css("tbody tr:nth-child({row}) input")) }
    tab.click("Mark as printed")
    expect tab.is_visible("Mark 2 ballots as printed?")
    tab.click("Yes, mark as printed")
    expect tab.texts(css("tbody .badge")) == ["Printed", "Draft", "Draft", "Printed"]
    expect tab.texts(css(".stats dd"))[0] == "2 of 4" and not tab.is_visible("Edit election")
    expect tab.has_text(css(".alert"), "until the election is published")

    tab.visit("/office/{town.office.id}/contests/{town.council}")
    expect tab.texts(css("tbody .badge")) == ["Printed", "Draft"]
    expect not tab.is_visible("Edit Di") and not tab.is_visible("Edit contest")
    tab.visit("/office/{town.office.id}/contests/{town.water_board}")
    expect tab.is_visible("Edit Flo")
  })
}

test "a ballot that changes under the chief's eyes isn't marked by their next press"
    with test_tabs {
  play(() => {
    town = small_town()
    is_from_list = each(false, true)
    tab = town.office.chief.open_tab("/office/{town.office.id}")
    tab.click(if is_from_list { css("tbody tr:first-child input") } else { "Precinct 1" })
    town.office.add_candidate(town.council, "Late")
    scenarios.wait(5s)
    tab.click("Mark as printed")
    tab.click("Yes, mark as printed")
    expect tab.has_text(css("body"), "changed since")
    expect town.office.proof_of("1").summary.printed_at is none
  })
}

test "the chief marks a ballot from its proof, though the reply is lost" with test_tabs {
  play(() => {
    town = small_town()
    tab = town.office.chief.open_tab("/office/{town.office.id}/ballots/{town.precincts[0]}")
    tab.click("Mark as printed")
    tab.set_network(:lost_reply(1), only: "mark_printed")
    tab.click("Yes, mark as printed")
    scenarios.wait(45s)
    expect tab.texts(css("aside .badge")) == ["Printed"] and not tab.is_visible("Mark as printed")
  })
}

test "the office is told if printing has left a contest uneven" with test_tabs {
  play(() => {
    town = small_town()
    office = town.office
    office.print(["1", "4"])
    tab = office.chief.open_tab("/office/{office.id}/contests/{town.mayor}")
    expect tab.count(css(".alert.warning")) == 0
    second = copy office.chief.send(Server.precincts.list(office.id))[1]
    office.chief.send(Server.precincts.delete(office.id, Seen.of(second)))
    tab.reload()
    expect office.tops(town.mayor) == [2, 0, 1]
    expect tab.texts(css(".alert.warning")) == [
      "These are uneven. Once one of a contest's ballots is printed, the others keep their order when a precinct leaves.",
    ]
  })
}
