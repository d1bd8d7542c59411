import calls { Edit, Seen }
import server/access_test { Customer }
import server/scenarios { anonymous }
import server/two_worlds
import ./candidates
import ./contests
import ./districts { DistrictDetails }
import ./elections
import ./fairness
import ./main { play }
import ./measure_withdrawals
import ./measures
import ./office {
  Town, election_on, empty_office, invited, measure_labeled, precinct_numbered, signed_in,
  small_town,
}
import ./people
import ./precincts
import ./proofs
import ./records { CandidateDetails }
import ./voters
import ./withdrawals

// The whole office works on the same elections, so this tests only what each role may call. It
// finds each export by itself. What voters may see is public, and is tested below.
test "each role is kept to its own work" with scenarios {
  set_time_limit(5m)
  access_test.run(play, set_up_users, [:shared("/*"), :shared_reply("/_calls/voters/*")])
}

// This plays a scene twice, changing only a secret, and fails if any route then sends an outsider
// something different.
test "only clerks can tell what a member's email address is" with scenarios {
  set_time_limit(5m)
  two_worlds.run(play, worlds => {
    (admin, (bo, _)) = (signed_in("admin"), invited("bo"))
    _ = worlds.secretly_either(
      owner: admin,
      outsiders: [bo, anonymous()],
      () => admin.post_call(Server.people.invite("Ann", "ann@example.com", :proofreader)),
      () => admin.post_call(Server.people.invite("Ann", "amy@example.com", :proofreader)),
    )

    // two_worlds can't find the arguments for these by itself.
    relabeling = Edit.of(measure_labeled("A"), measure_labeled("B"))
    for outsider in [bo, anonymous()] {
      _ = outsider.post_call(Server.measures.update("election", "measure", relabeling))
      _ = outsider.post_call(
        Server.measure_withdrawals.reword("election", "measure", Edit.of("", "Struck."))
      )
    }
  })
}

test "a voter can't tell who is running in an election that's hidden" with scenarios {
  set_time_limit(5m)
  two_worlds.run(play, worlds => {
    town = small_town()
    adding = Server.candidates.add(town.office.id, town.mayor, CandidateDetails { name: "Zed" })
    _ = worlds.secretly(
      owner: town.office.chief,
      outsiders: [anonymous()],
      () => town.office.chief.post_call(adding),
    )

    look_for(town)
  })
}

test "a voter can't tell what measures an election that's hidden has" with scenarios {
  set_time_limit(5m)
  two_worlds.run(play, worlds => {
    town = small_town()
    adding = Server.measures.add(town.office.id, measure_labeled("Bond"))
    _ = worlds.secretly(
      owner: town.office.chief,
      outsiders: [anonymous()],
      () => town.office.chief.post_call(adding),
    )

    look_for(town)
  })
}

test "a voter can't tell that an election is being prepared, beside one that's published"
    with scenarios {
  set_time_limit(5m)
  two_worlds.run(play, worlds => {
    office = empty_office()
    office.publish()
    adding = Server.elections.add(election_on("2027-03-02"))
    _ = worlds.secretly(
      owner: office.chief,
      outsiders: [anonymous()],
      () => office.chief.post_call(adding),
    )
    _ = anonymous().post_call(Server.voters.directory(none))
  })
}

// two_worlds can't find the arguments for these by itself.
fn look_for(town: Town) {
  (voter, id) = (anonymous(), town.office.id)
  _ = voter.post_call(Server.voters.sample_ballot(id, town.precincts[0]))
  _ = voter.post_call(Server.proofs.one(id, town.precincts[0]))
  _ = voter.post_call(Server.contests.one(id, town.mayor))
  _ = voter.post_call(Server.fairness.of_contest(id, town.mayor))
}

// Each list says what a role may use after `except`, so that a route that's added later is refused.
const not_for_clerks = """
  /_calls/elections/set_published /_calls/elections/delete /_calls/printing/* /_calls/withdrawals/*
  /_calls/measure_withdrawals/* /_calls/sample/*
  /_calls/people/* except /_calls/people/list /_calls/people/invite /_calls/people/withdraw
  /_calls/people/set_disabled
  """

const not_for_proofreaders = """
  /_calls/* except /_calls/account/* /_calls/reset/* /_calls/session /_calls/sign_out
  /_calls/elections/list /_calls/elections/desk /_calls/history/list /_calls/precincts/list
  /_calls/districts/list /_calls/contests/list /_calls/contests/one /_calls/fairness/*
  /_calls/measures/list /_calls/proofs/* /_calls/voters/*
  """

const not_for_leavers = """
  /_calls/* except /_calls/account/* /_calls/reset/* /_calls/session /_calls/sign_out
  /_calls/voters/*
  """

// This is called twice on each server.
fn set_up_users(name: Str) -> Customer {
  (chief, (clerk, _)) = (signed_in("admin"), invited("clerk-{name}", :clerk))
  ((proofreader, _), (leaver, leaver_id)) = (invited(name), invited("left-{name}", :clerk))
  chief.send(Server.people.set_disabled(leaver_id, true))
  show_edits(small_town())
  Customer {
    people: [copy chief, copy clerk, copy proofreader],
    refused: [
      (clerk, not_for_clerks),
      (proofreader, not_for_proofreaders),
      (leaver, not_for_leavers),
    ],
  }
}

// The test can't make up these calls by itself, so it copies them.
fn show_edits(town: Town) {
  (chief, id) = (town.office.chief, town.office.id)
  chief.send(Server.contests.move(id, town.council, town.mayor))
  chief.send(Server.candidates.move(id, town.mayor, 2, 1))
  renumbering = Edit.of(precinct_numbered("4"), precinct_numbered("5"))
  _ = chief.send(Server.precincts.update(id, town.precincts[3], renumbering))
  renaming = Edit.of(DistrictDetails { name: "Fire" }, DistrictDetails { name: "Air" })
  _ = chief.send(Server.districts.update(id, town.office.add_district("Fire", []), renaming))
  chief.send(Server.districts.delete(id, Seen.of(town.office.districts()[0])))
  town.office.withdraw(town.council, "Ed")
  _ = chief.send(Server.withdrawals.reword(id, town.council, 2, Edit.of("", "He has moved.")))
  (bond, levy) = (town.office.add_measure("Bond"), town.office.add_measure("Levy", town.ward))
  chief.send(Server.measures.move(id, levy, bond))
  relabeling = Edit.of(measure_labeled("Bond"), measure_labeled("Bond 1", town.ward))
  _ = chief.send(Server.measures.update(id, bond, relabeling))
  town.office.withdraw_measure("Levy")
  _ = chief.send(Server.measure_withdrawals.reword(id, levy, Edit.of("", "It was struck.")))
}
