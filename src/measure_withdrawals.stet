// Recording that a measure has been withdrawn. Printed ballots keep it and get a notice, and the
// others drop it.
import calls { Edit, Seen }
import server/backend { Tx }
import server/private_rows { Private }
import ./access
import ./history
import ./locks
import ./measures
import ./measures { ShownMeasure }
import ./rebuild
import ./records { Note, Withdrawal }
import ./state { State }

export mutation record(
  edit db: State,
  edit tx: Tx,
  election_id: Text,
  seen: Seen<ShownMeasure>,
  note: Note,
) {
  plan = access.plan_to_change(db, tx, election_id, :withdraw)
  measure = plan.measure(seen.value.id)
  if plan.measure_withdrawals.has(measure.id) {
    fail calls.invalid("{measure.details.label} is already withdrawn.")
  }

  seen.check_unchanged(measures.shown(plan, measure))
  withdrawal = Withdrawal { at: tx.now, note }
  db.measure_withdrawals.put((election_id, measure.id), Private(election_id, withdrawal))
  rebuild.ballots(edit db, tx, election_id)
  history.record(edit db, edit tx, election_id, "withdrew {measures.describe(plan, measure)}")
}

export mutation reword(
  edit db: State,
  edit tx: Tx,
  election_id: Text,
  measure_id: Text,
  change: Edit<Note>,
) -> Note {
  plan = access.plan_to_change(db, tx, election_id, :withdraw)
  label = copy plan.measure(measure_id).details.label
  saved =
    plan.measure_withdrawals.get(measure_id) else fail calls.invalid("{label} isn't withdrawn.")
  withdrawal = Withdrawal { at: saved.at, note: change.over(saved.note) }
  db.measure_withdrawals.put((election_id, measure_id), Private(election_id, withdrawal))
  history.record(edit db, edit tx, election_id, "reworded the notice about {label}")
  withdrawal.note
}

export mutation undo(edit db: State, edit tx: Tx, election_id: Text, seen: Seen<ShownMeasure>) {
  plan = access.plan_to_change(db, tx, election_id, :withdraw)
  measure = plan.measure(seen.value.id)
  if not plan.measure_withdrawals.has(measure.id) {
    fail calls.invalid("{measure.details.label} isn't withdrawn.")
  }

  locks.check_measure_can_return(plan, measure)
  seen.check_unchanged(measures.shown(plan, measure))
  db.measure_withdrawals.remove((election_id, measure.id))
  rebuild.ballots(edit db, tx, election_id)
  what = "undid the withdrawal of {measures.describe(plan, measure)}"
  history.record(edit db, edit tx, election_id, what)
}
