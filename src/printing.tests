import calls { Edit }
import server/scenarios { kill, start }
import ./candidates
import ./contests
import ./districts { DistrictDetails }
import ./elections
import ./fairness { tops }
import ./main { play }
import ./office { Town, clerk, election_on, precinct_numbered, small_town }
import ./precincts
import ./records { CandidateDetails, ContestDetails, PrecinctDetails }

with scenarios

// Precinct 2 is in every contest.
fn town_in_print() -> Town {
  town = small_town()
  town.print(["2"])
  town
}

test "marking one ballot as printed changes no ballot" {
  play(() => {
    town = small_town()
    numbers = ["1", "2", "3", "4"]
    before = numbers.map(number => town.ballot(number))
    town.print([numbers[each(0..4)]])
    expect numbers.map(number => town.ballot(number)) == before
  })
}

test "not even the chief can change a contest that's on a printed ballot" {
  play(() => {
    town = town_in_print()
    (chief, id, mayor) = (town.office.chief, town.office.id, town.office.contest(town.mayor))
    ada = mayor.candidates[0]
    renaming = Edit.of(ada.details, CandidateDetails { name: "Adah" })
    retitling = Edit.of(mayor.details, ContestDetails { title: "King" })
    for reply in [
      chief.post_call(Server.candidates.add(id, mayor.id, CandidateDetails { name: "Late" })),
      chief.post_call(Server.candidates.update(id, mayor.id, ada.id, renaming)),
      chief.post_call(Server.candidates.move(id, mayor.id, ada.id, none)),
      chief.post_call(Server.candidates.remove(id, mayor.id, Seen.of(ada))),
      chief.post_call(Server.contests.update(id, mayor.id, retitling)),
      chief.post_call(Server.contests.delete(id, Seen.of(mayor))),
    ] {
      expect reply.contains("Mayor is on a printed ballot, so it can't be changed.")
    }
  })
}

test "a printed ballot can't gain a contest, lose one, or have them reordered" {
  play(() => {
    town = town_in_print()
    (chief, id, ward) = (town.office.chief, town.office.id, town.office.districts()[0].details)
    shrinking = Edit.of(ward, DistrictDetails { name: "Ward", precincts: town.precincts[..1] })
    for reply in [
      chief.post_call(Server.contests.add(id, ContestDetails { title: "Sheriff" })),
      chief.post_call(Server.contests.move(id, town.mayor, none)),
      chief.post_call(Server.districts.update(id, town.ward, shrinking)),
    ] {
      expect reply.contains("precinct 2 is already printed, so its contests and their order can't")
    }
  })
}

test "the other words on a printed ballot can't change either" {
  play(() => {
    town = town_in_print()
    (chief, id, ward) = (town.office.chief, town.office.id, town.office.districts()[0].details)
    precinct = copy chief.send(Server.precincts.list(id))[1]
    renaming = Edit.of(ward, DistrictDetails { ..ward, name: "Borough" })
    renumbering = Edit.of(precinct.details, precinct_numbered("9"))
    postponing = Edit.of(election_on("2027-03-09"), election_on("2027-03-16"))
    for reply in [
      chief.post_call(Server.districts.update(id, town.ward, renaming)),
      chief.post_call(Server.precincts.update(id, precinct.id, renumbering)),
      chief.post_call(Server.precincts.delete(id, Seen.of(precinct))),
      chief.post_call(Server.elections.update(id, postponing)),
      chief.post_call(Server.elections.delete(Seen.of(town.office.election()))),
    ] {
      expect reply.contains("already printed")
    }
  })
}

test "work that touches no printed ballot goes on" {
  play(() => {
    town = town_in_print()
    office = town.office
    moved = PrecinctDetails { ..precinct_numbered("2"), polling_place: "The library" }
    _ = office.chief.send(
      Server.precincts.update(office.id, town.precincts[1], Edit.of(precinct_numbered("2"), moved))
    )
    _ = office.add_contest("Fire Chief", office.add_district("Fire", town.precincts[3..]), names: [
      "Hal",
    ])
    _ = office.add_precinct("0")
    expect town.ballot("2") == "Mayor: Ben Cy Ada; Council: Ed Di; Water Board: Flo Gus"
    expect town.ballot("4").ends_with("Fire Chief: Hal")
    expect tops(office, town.mayor) == [2, 2, 1]
  })
}

test "nothing is marked if one of the ballots has changed since the chief saw it" {
  play(() => {
    town = small_town()
    printing = town.printing(["4", "1"])
    town.office.add_candidate(town.council, "Late")
    expect town.office.chief.send(printing) fails e
      and e.message == "The ballot for precinct 1 has changed since you saw it. Check it again."
    expect town.proof_of("4").summary.printed_at is none
  })
}

test "only the chief marks a ballot, once, and that outlasts a restart" {
  play(() => {
    town = small_town()
    expect clerk().send(town.printing(["1"])) fails e
      and e.message == "Only a chief clerk can mark ballots as printed."
    town.print(["1", "1"])
    first = town.proof_of("1")
    kill()
    scenarios.wait(1h)
    start([])
    town.print(["1"])
    expect first.summary.printed_at is not none and town.proof_of("1") == first
  })
}

test "a ballot with no contests can't be printed" {
  play(() => {
    town = small_town()
    deleting = Server.contests.delete(town.office.id, Seen.of(town.office.contest(town.mayor)))
    town.office.chief.send(deleting)
    expect town.print(["4"]) fails e and e.message.contains("has no contests")
  })
}
