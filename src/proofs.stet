// The ballots as the office sees them.
import server/backend { User }
import ./access
import ./ballot
import ./ballot { Ballot }
import ./notices
import ./notices { CandidateNotice, MeasureNotice }
import ./plans { Plan }
import ./records { Precinct }
import ./state { State }

pub data BallotSummary {
  key precinct_id: Text,
  number: Text,
  name: Text,
  contest_count: Int,
  measure_count: Int,
  notice_count: Int,
  has_empty_contest: Bool,
  fingerprint: Text,
  printed_at: Moment?,
}

// `previous_id` and `next_id` are those of the neighboring precincts, by number.
pub data Proof {
  summary: BallotSummary,
  ballot: Ballot,
  notices: List<CandidateNotice>,
  measure_notices: List<MeasureNotice>,
  previous_id: Text?,
  next_id: Text?,
}

export query list(user: User, db: State, election_id: Text) -> List<BallotSummary> {
  plan = access.plan(db, user, election_id)
  plan.precincts.map(precinct => summary(plan, precinct, ballot.current(plan, precinct)))
}

export query one(user: User, db: State, election_id: Text, precinct_id: Text) -> Proof {
  plan = access.plan(db, user, election_id)
  precinct = plan.precinct(precinct_id)
  place = plan.precincts.find_where(it => it.id == precinct_id) else panic("it was just found")
  paper = ballot.current(plan, precinct)
  Proof {
    summary: summary(plan, precinct, paper),
    notices: notices.for_candidates(plan, paper),
    measure_notices: notices.for_measures(plan, paper),
    ballot: paper,
    previous_id: plan.precincts.get(place - 1)?.id,
    next_id: plan.precincts.get(place + 1)?.id,
  }
}

fn summary(plan: Plan, precinct: Precinct, paper: Ballot) -> BallotSummary {
  BallotSummary {
    precinct_id: precinct.id,
    number: paper.precinct_number,
    name: paper.precinct_name,
    contest_count: paper.sections.size,
    measure_count: paper.measures.size,
    notice_count: notices.count_for(plan, paper),
    has_empty_contest: paper.sections.any(section => section.candidates.is_empty()),
    fingerprint: paper.fingerprint(),
    printed_at: plan.printed.get(precinct.id)?.at,
  }
}
