// What voters look up. They need no account.
import server/backend { Now }
import server/private_rows { Private }
import ./access
import ./ballot
import ./ballot { Ballot, PrintedBallot }
import ./elections
import ./elections { ShownElection }
import ./notices
import ./notices { CandidateNotice, MeasureNotice }
import ./plans { Plan }
import ./records { PrecinctDetails }
import ./state { State }

pub data ListedPrecinct { key id: Text, details: PrecinctDetails, notice_count: Int }

pub data Directory {
  election: ShownElection,
  precincts: List<ListedPrecinct>,
  others: List<ShownElection>,
}

pub data SampleBallot {
  ballot: Ballot,
  notices: List<CandidateNotice>,
  measure_notices: List<MeasureNotice>,
  polling_place: Text,
  is_printed: Bool,
  is_over: Bool,
}

// With no id, this is for the next election, or else the last. It's none if none is published.
export query directory(db: State, now: Now, election_id: Text?) -> Directory? by anyone {
  claim if succeeds and result is some(shown) {
    db.elections.row(shown.election.id) is some(saved)
      and saved.is_published
      and (election_id is none or election_id == saved.id)
      and every other in shown.others { other.is_published }
  }

  published = published_in_order(db, now)
  id = election_id else (try published.first()).id
  plan = access.published_plan(db, id)
  Directory {
    election: elections.shown(plan.election, now),
    precincts: listed_precincts(plan),
    others: published.filter(election => election.id != id),
  }
}

export query sample_ballot(
  db: State,
  now: Now,
  election_id: Text,
  precinct_id: Text,
) -> SampleBallot by anyone {
  // Each precinct of a published election has one, and nothing else does.
  claim succeeds
    == (access.published_plan(db, election_id) returns plan
      and any precinct in plan.precincts { precinct.id == precinct_id })

  // Once a ballot is printed, voters read the copy that the store has.
  claim if succeeds {
    if db.printed.row((election_id, precinct_id)) is some(row) {
      result.is_printed and any at: Moment {
        row == Private(election_id, PrintedBallot { at, ballot: result.ballot })
      }
    } else {
      not result.is_printed
    }
  }

  // Until then, they read a draft of their own precinct's. Either has just the notices it needs.
  claim if succeeds and access.published_plan(db, election_id) returns plan {
    notices.are_right_for_candidates(result.notices, plan.withdrawals, result.ballot)
      and notices.are_right_for_measures(
        result.measure_notices, plan.measure_withdrawals, result.ballot,
      )
      and any precinct in plan.precincts {
        precinct.id == precinct_id
          and result.polling_place == precinct.details.polling_place
          and result.ballot == ballot.current(plan, precinct)
          and (result.is_printed or ballot.is_drawn_from(result.ballot, plan, precinct))
      }
  }

  plan = access.published_plan(db, election_id)
  precinct = plan.precinct(precinct_id)
  paper = ballot.current(plan, precinct)
  SampleBallot {
    notices: notices.for_candidates(plan, paper),
    measure_notices: notices.for_measures(plan, paper),
    ballot: paper,
    polling_place: precinct.details.polling_place,
    is_printed: plan.printed.has(precinct_id),
    is_over: elections.shown(plan.election, now).is_over,
  }
}

// Those that are still to come go first, from the soonest, and then the rest, from the latest.
fn published_in_order(db: State, now: Moment) -> List<ShownElection> {
  claim every shown in result { shown.is_published }

  by_date = access.published_elections(db)
    .map(it => elections.shown(it, now))
    .sorted_by(it => it.details.date)
  by_date.filter(it => not it.is_over) + by_date.filter(it => it.is_over).reversed()
}

// A ballot that isn't printed has no notices, since it drops whatever is withdrawn.
fn listed_precincts(plan: Plan) -> List<ListedPrecinct> {
  plan.precincts.map(precinct => ListedPrecinct {
    id: precinct.id,
    details: precinct.details,
    notice_count: if plan.printed.get(precinct.id) is some(printed) {
      notices.count_for(plan, printed.ballot)
    } else {
      0
    },
  })
}
