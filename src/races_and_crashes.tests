// Edits that are made at the same moment, or just as the server fails.
import calls { Edit, Seen }
import tasks
import server/scenarios
import ./candidates
import ./elections
import ./history
import ./main { play }
import ./measure_withdrawals
import ./measures
import ./model_trials { check_ballots, look_at }
import ./office {
  clerk, election_on, empty_office, small_town, town_with_measures, wait_past_election_day,
}
import ./records { CandidateDetails, MeasureDetails }

with scenarios

test "if a past election is published just as a clerk reopens it, it isn't changed afterward" {
  play(() => {
    (office, cleo) = (empty_office(), clerk())
    wait_past_election_day()
    postponing = Edit.of(election_on("2027-03-09"), election_on("2027-04-06"))
    simulate(only: [], () => {
      replies = tasks.map_index(2, i => if i == 0 {
        office.chief.post_call(Server.elections.set_published(office.id, true))
      } else {
        cleo.post_call(Server.elections.update(office.id, postponing))
      })

      newest = copy cleo.send(Server.history.list(office.id, none)).entries[0]
      expect replies[0].status() == 200 and newest.what == "published the election"
      expect replies[1].status() == if office.election().is_over { 400 } else { 200 }
    })
  })
}

test "if a clerk adds a name just as the chief prints, exactly one of them succeeds" {
  play(() => {
    (town, cleo) = (small_town(), clerk())
    printing = town.office.printing(["1"])
    adding = Server.candidates.add(town.office.id, town.mayor, CandidateDetails { name: "Late" })
    simulate(only: [], () => {
      replies = tasks.map_index(2, i => if i == 0 {
        town.office.chief.post_call(printing)
      } else {
        cleo.post_call(adding)
      })

      expect replies.count(reply => reply.status() == 200) == 1
      expect town.office.ballot("1").contains("Late")
        == (town.office.proof_of("1").summary.printed_at is none)
    })
  })
}

test "if a name is withdrawn just as its ballot is printed, it's either left off or given a notice" {
  play(() => {
    town = small_town()
    (before, calls_at_once) = (
      look_at(town.office),
      [town.office.printing(["1"]), town.office.withdrawing(town.mayor, "Ada")],
    )
    simulate(only: [], () => {
      replies = tasks.map_index(2, i => town.office.chief.post_call(calls_at_once[i]))
      (shown, is_printed) = (town.office.proof_of("1"), replies[0].status() == 200)
      expect replies[1].status() == 200 and (is_printed or replies[0].contains("changed since"))
      expect (shown.summary.printed_at is not none, shown.notices.size)
        == (is_printed, Int(is_printed))
      expect (shown.ballot == before.proofs[town.precincts[0]].ballot) == is_printed
    })
  })
}

test "if a clerk edits a measure just as the chief prints, exactly one of them succeeds" {
  play(() => {
    (town, cleo) = (town_with_measures(), clerk())
    (printing, bond) = (town.office.printing(["1"]), town.office.measure("Bond"))
    swap = Edit.of(bond.details, MeasureDetails { ..bond.details, choices: ["No", "Yes"] })
    simulate(only: [], () => {
      replies = tasks.map_index(2, i => if i == 0 {
        town.office.chief.post_call(printing)
      } else {
        cleo.post_call(Server.measures.update(town.office.id, bond.id, swap))
      })

      expect replies.count(reply => reply.status() == 200) == 1
      first = if town.office.proof_of("1").summary.printed_at is none { "No" } else { "Yes" }
      for number in ["1", "2"] {
        expect town.office.proof_of(number).ballot.measures[0].choices[0] == first
      }
    })
  })
}

test "if a measure is put back just as a ballot is printed without it, exactly one succeeds" {
  play(() => {
    town = town_with_measures()
    town.office.withdraw_measure("Dam")
    undoing = Server.measure_withdrawals.undo(town.office.id, Seen.of(town.office.measure("Dam")))
    calls_at_once = [town.office.printing(["3"]), undoing]
    simulate(only: [], () => {
      replies = tasks.map_index(2, i => town.office.chief.post_call(calls_at_once[i]))
      expect replies.count(reply => reply.status() == 200) == 1
      expect town.office.voting_on("Dam").size == if replies[0].status() == 200 { 0 } else { 2 }
    })
  })
}

test "a withdrawal is saved whole and once, even if the server crashes or its disk fails" {
  play(() => {
    town = small_town()
    town.office.print(["2"])
    before = look_at(town.office)
    (same_call, withdrawing) = (
      town.office.chief.with_header("idempotency-key", "k"),
      town.office.withdrawing(town.mayor, "Ada"),
    )
    _ = simulate(() => same_call.post_call(withdrawing))
    same_call.send(withdrawing)
    expect town.office.proof_of("2").notices.size == 1
    check_ballots(before, look_at(town.office))
  })
}
