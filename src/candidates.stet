// Entering a contest's candidates. Their starting order is the one that the rotation begins from.
import calls { Edit, Seen }
import server/backend { Tx }
import ../share/ordering
import ./access
import ./contests
import ./contests { ShownCandidate }
import ./history
import ./locks
import ./names
import ./plans { Plan }
import ./rebuild
import ./records { Candidate, CandidateDetails, Contest }
import ./state { State }

export mutation add(
  edit db: State,
  edit tx: Tx,
  election_id: Text,
  contest_id: Text,
  details: CandidateDetails,
) -> Int {
  plan = access.plan_to_change(db, tx, election_id, :enter)
  var contest = plan.contest(contest_id)
  candidate = contest.add_candidate(details)
  check_name(contest, candidate)
  save(edit db, edit tx, plan, contest, "added {details.name} to")
  candidate.id
}

export mutation update(
  edit db: State,
  edit tx: Tx,
  election_id: Text,
  contest_id: Text,
  id: Int,
  change: Edit<CandidateDetails>,
) -> CandidateDetails {
  plan = access.plan_to_change(db, tx, election_id, :enter)
  var contest = plan.contest(contest_id)
  saved = contest.candidate(id)
  locks.check_running(plan, contest, saved)
  candidate = Candidate { id, details: change.over(saved.details) }
  if candidate == saved { return saved.details }
  check_name(contest, candidate)
  contest.candidates =
    contest.candidates.map(it => if it.id == id { copy candidate } else { copy it })
  save(edit db, edit tx, plan, contest, "changed {label(saved)} to {label(candidate)} in")
  candidate.details
}

// Puts a candidate in front of the one whose id is `before`, or last if that's none.
export mutation move(
  edit db: State,
  edit tx: Tx,
  election_id: Text,
  contest_id: Text,
  id: Int,
  before: Int?,
) {
  plan = access.plan_to_change(db, tx, election_id, :enter)
  var contest = plan.contest(contest_id)
  contest.candidates = ordering.moved(contest.candidates, id, before, it => it.id)
    else fail calls.invalid("The candidates have changed. Try again.")
  order = contest.candidates.map(it => copy it.details.name).join(", ")
  save(edit db, edit tx, plan, contest, "set the starting order to {order} in")
}

// This is for a name that was entered by mistake.
export mutation remove(
  edit db: State,
  edit tx: Tx,
  election_id: Text,
  contest_id: Text,
  seen: Seen<ShownCandidate>,
) {
  plan = access.plan_to_change(db, tx, election_id, :enter)
  var contest = plan.contest(contest_id)
  candidate = contest.candidate(seen.value.id)
  locks.check_running(plan, contest, candidate)
  seen.check_unchanged(contests.shown_candidate(plan, contest, candidate))
  contest.candidates.retain(it => it.id != candidate.id)
  save(edit db, edit tx, plan, contest, "removed {candidate.details.name} from")
}

// In the history, the contest's name follows `what`.
fn save(edit db: State, edit tx: Tx, plan: Plan, contest: Contest, what: Str) {
  locks.check_contest(plan, contest)
  db.put_contest(plan.election.id, contest)
  rebuild.ballots(edit db, tx, plan.election.id)
  history.record(edit db, edit tx, plan.election.id, "{what} {contests.describe(plan, contest)}")
}

fn check_name(contest: Contest, candidate: Candidate) {
  name = names.key_of(candidate.details.name)
  if contest.candidates.any(it => it.id != candidate.id and names.key_of(it.details.name) == name) {
    fail calls.invalid("That name is already in this contest.", field: "name")
  }
}

fn label(candidate: Candidate) -> Text {
  CandidateDetails { name, party } = candidate.details
  if party.is_blank() { name } else { "{name} ({party})" }
}
