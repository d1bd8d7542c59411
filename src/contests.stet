// Entering contests, and putting them in the order that ballots list them.
import calls { Edit, Seen }
import server/backend { Tx, User }
import ../share/ordering
import ./access
import ./history
import ./locks
import ./names
import ./plans { Plan }
import ./rebuild
import ./records { Candidate, CandidateDetails, Contest, ContestDetails, Note }
import ./state { State, differs_only_under }

// `can_return` is false once a ballot has been printed without them.
pub data ShownWithdrawal { at: Moment, note: Note, can_return: Bool }
pub data ShownCandidate { key id: Int, details: CandidateDetails, withdrawal: ShownWithdrawal? }

pub data ShownContest {
  key id: Text,
  details: ContestDetails,
  area: Text,
  precinct_count: Int,
  is_in_print: Bool,
  candidates: List<ShownCandidate>,
}

pub fn shown(plan: Plan, contest: Contest) -> ShownContest {
  ShownContest {
    id: contest.id,
    details: contest.details,
    area: plan.area_name(contest.details.district_id),
    precinct_count: plan.covered_by(contest).size,
    is_in_print: plan.is_in_print(contest),
    candidates: contest.candidates.map(candidate => shown_candidate(plan, contest, candidate)),
  }
}

pub fn shown_candidate(plan: Plan, contest: Contest, candidate: Candidate) -> ShownCandidate {
  withdrawal = plan.withdrawals.get((contest.id, candidate.id)).map(saved => ShownWithdrawal {
    at: saved.at,
    note: saved.note,
    can_return: locks.printed_without(plan, contest, candidate) is none,
  })

  ShownCandidate { id: candidate.id, details: candidate.details, withdrawal }
}

export query list(user: User, db: State, election_id: Text) -> List<ShownContest> {
  plan = access.plan(db, user, election_id)
  plan.contests.map(contest => shown(plan, contest))
}

export query one(user: User, db: State, election_id: Text, id: Text) -> ShownContest {
  plan = access.plan(db, user, election_id)
  shown(plan, plan.contest(id))
}

// A new contest goes at the end of the ballot.
export mutation add(
  edit db: State,
  edit tx: Tx,
  election_id: Text,
  details: ContestDetails,
) -> Text {
  plan = access.plan_to_change(db, tx, election_id, :enter)
  position = (plan.contests.last()?.position else -1) + 1
  contest = Contest { id: tx.new_id(), details, position }
  check_details(plan, contest)
  db.put_contest(election_id, contest)
  rebuild.ballots(edit db, tx, election_id)
  history.record(edit db, edit tx, election_id, "added the contest for {describe(plan, contest)}")
  contest.id
}

export mutation update(
  edit db: State,
  edit tx: Tx,
  election_id: Text,
  id: Text,
  change: Edit<ContestDetails>,
) -> ContestDetails {
  plan = access.plan_to_change(db, tx, election_id, :enter)
  saved = plan.contest(id)
  contest = Contest { ..saved, details: change.over(saved.details) }
  if contest == saved { return saved.details }
  locks.check_contest(plan, saved)
  check_details(plan, contest)
  db.put_contest(election_id, contest)
  rebuild.ballots(edit db, tx, election_id)
  history.record(edit db, edit tx, election_id, "edited the contest for {describe(plan, contest)}")
  contest.details
}

// Puts a contest in front of the one whose id is `before`, or last if that's none.
export mutation move(edit db: State, edit tx: Tx, election_id: Text, id: Text, before: Text?) {
  plan = access.plan_to_change(db, tx, election_id, :enter)
  moved = plan.contest(id)
  contests = ordering.moved(plan.contests, id, before, it => it.id)
    else fail calls.invalid("The contests have changed. Try again.")
  for position, contest in contests {
    invariant differs_only_under(db.contests, (old db).contests, election_id)

    db.put_contest(election_id, Contest { ..copy contest, position })
  }

  rebuild.ballots(edit db, tx, election_id)
  history.record(edit db, edit tx, election_id, "moved the contest for {describe(plan, moved)}")
}

export mutation delete(edit db: State, edit tx: Tx, election_id: Text, seen: Seen<ShownContest>) {
  plan = access.plan_to_change(db, tx, election_id, :enter)
  contest = plan.contest(seen.value.id)
  locks.check_contest(plan, contest)
  for candidate in contest.candidates { locks.check_running(plan, contest, candidate) }
  seen.check_unchanged(shown(plan, contest))
  db.contests.remove((election_id, contest.id))
  db.rotations.remove((election_id, contest.id))
  rebuild.ballots(edit db, tx, election_id)
  history.record(edit db, edit tx, election_id, "deleted the contest for {describe(plan, contest)}")
}

// Two districts may each elect a "Director", but voters couldn't tell apart two in one district.
fn check_details(plan: Plan, contest: Contest) {
  ContestDetails { title, district_id, .. } = contest.details
  if district_id is some(id) { _ = plan.district(id) }
  for other in plan.contests {
    if other.id == contest.id or other.details.district_id != district_id { continue }
    if names.key_of(other.details.title) == names.key_of(title) {
      fail calls.invalid("That area already has a contest with this title.", field: "title")
    }
  }
}

pub fn describe(plan: Plan, contest: Contest) -> Text {
  "{contest.details.title} ({plan.area_name(contest.details.district_id)})"
}
