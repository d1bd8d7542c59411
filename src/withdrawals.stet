// Recording that a candidate has withdrawn. Printed ballots keep the name and get a notice, and the
// others drop it.
import calls { Edit, Seen }
import server/backend { Tx }
import server/private_rows { Private }
import ./access
import ./contests
import ./contests { ShownCandidate }
import ./history
import ./locks
import ./rebuild
import ./records { Note, Withdrawal }
import ./state { State }

export mutation record(
  edit db: State,
  edit tx: Tx,
  election_id: Text,
  contest_id: Text,
  seen: Seen<ShownCandidate>,
  note: Note,
) {
  plan = access.plan_to_change(db, tx, election_id, :withdraw)
  contest = plan.contest(contest_id)
  candidate = contest.candidate(seen.value.id)
  name = candidate.details.name
  if plan.has_withdrawn(contest, candidate) { fail calls.invalid("{name} has already withdrawn.") }
  seen.check_unchanged(contests.shown_candidate(plan, contest, candidate))
  db.withdrawals.put((election_id, contest_id, candidate.id), Private(election_id, Withdrawal {
    at: tx.now,
    note,
  }))

  rebuild.ballots(edit db, tx, election_id)
  what = "recorded that {name} withdrew from {contests.describe(plan, contest)}"
  history.record(edit db, edit tx, election_id, what)
}

export mutation reword(
  edit db: State,
  edit tx: Tx,
  election_id: Text,
  contest_id: Text,
  candidate_id: Int,
  change: Edit<Note>,
) -> Note {
  plan = access.plan_to_change(db, tx, election_id, :withdraw)
  name = copy plan.contest(contest_id).candidate(candidate_id).details.name
  saved = plan.withdrawals.get((contest_id, candidate_id))
    else fail calls.invalid("{name} is still running.")
  note = change.over(saved.note)
  db.withdrawals.put((election_id, contest_id, candidate_id), Private(election_id, Withdrawal {
    at: saved.at,
    note,
  }))

  history.record(edit db, edit tx, election_id, "reworded the notice about {name}")
  note
}

// This is for a withdrawal that was recorded by mistake.
export mutation undo(
  edit db: State,
  edit tx: Tx,
  election_id: Text,
  contest_id: Text,
  seen: Seen<ShownCandidate>,
) {
  plan = access.plan_to_change(db, tx, election_id, :withdraw)
  contest = plan.contest(contest_id)
  candidate = contest.candidate(seen.value.id)
  name = candidate.details.name
  if not plan.has_withdrawn(contest, candidate) { fail calls.invalid("{name} is still running.") }
  locks.check_candidate_can_return(plan, contest, candidate)
  seen.check_unchanged(contests.shown_candidate(plan, contest, candidate))
  db.withdrawals.remove((election_id, contest_id, candidate.id))
  rebuild.ballots(edit db, tx, election_id)
  what = "undid the withdrawal of {name} from {contests.describe(plan, contest)}"
  history.record(edit db, edit tx, election_id, what)
}
