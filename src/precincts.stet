// Entering precincts, the small areas that vote together.
import calls { Edit, Seen }
import server/backend { Tx, User }
import ./access
import ./history
import ./names
import ./plans { Plan }
import ./rebuild
import ./records { Precinct, PrecinctDetails }
import ./state { State, differs_only_under }

pub data ShownPrecinct { key id: Text, details: PrecinctDetails, is_printed: Bool }

fn shown(plan: Plan, precinct: Precinct) -> ShownPrecinct {
  ShownPrecinct {
    id: precinct.id,
    details: precinct.details,
    is_printed: plan.printed.has(precinct.id),
  }
}

export query list(user: User, db: State, election_id: Text) -> List<ShownPrecinct> {
  plan = access.plan(db, user, election_id)
  plan.precincts.map(precinct => shown(plan, precinct))
}

export mutation add(
  edit db: State,
  edit tx: Tx,
  election_id: Text,
  details: PrecinctDetails,
) -> Text {
  plan = access.plan_to_change(db, tx, election_id, :enter)
  precinct = Precinct { id: tx.new_id(), details }
  check_number(plan, precinct)
  db.precincts.insert((election_id, precinct.id), precinct)
  rebuild.ballots(edit db, tx, election_id)
  history.record(edit db, edit tx, election_id, "added precinct {details.number}")
  precinct.id
}

export mutation update(
  edit db: State,
  edit tx: Tx,
  election_id: Text,
  id: Text,
  change: Edit<PrecinctDetails>,
) -> PrecinctDetails {
  plan = access.plan_to_change(db, tx, election_id, :enter)
  saved = plan.precinct(id)
  precinct = Precinct { id, details: change.over(saved.details) }
  if precinct == saved { return saved.details }
  check_number(plan, precinct)
  db.precincts.put((election_id, id), precinct)
  rebuild.ballots(edit db, tx, election_id)
  history.record(edit db, edit tx, election_id, "edited precinct {precinct.details.number}")
  precinct.details
}

export mutation delete(edit db: State, edit tx: Tx, election_id: Text, seen: Seen<ShownPrecinct>) {
  plan = access.plan_to_change(db, tx, election_id, :enter)
  precinct = plan.precinct(seen.value.id)
  seen.check_unchanged(shown(plan, precinct))
  db.precincts.remove((election_id, precinct.id))
  for district in plan.districts {
    invariant differs_only_under(db.districts, (old db).districts, election_id)

    _ = db.districts.update((election_id, district.id), saved => {
      _ = saved.precincts.swap_remove(precinct.id)
    })
  }

  rebuild.ballots(edit db, tx, election_id)
  history.record(edit db, edit tx, election_id, "deleted precinct {precinct.details.number}")
}

fn check_number(plan: Plan, precinct: Precinct) {
  number = names.key_of(precinct.details.number)
  for other in plan.precincts {
    if other.id != precinct.id and names.key_of(other.details.number) == number {
      fail calls.invalid("There's already a precinct {other.details.number}.", field: "number")
    }
  }
}
