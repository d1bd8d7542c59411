// Adding elections, and showing them to voters.
import calls { Edit, Seen }
import time
import server/backend { Now, Tx, User }
import ./access
import ./history
import ./records { Election, ElectionDetails, has_passed }
import ./state { State }

pub data ShownElection { key id: Text, details: ElectionDetails, is_published: Bool, is_over: Bool }

pub fn shown(election: Election, now: Moment) -> ShownElection {
  Election { id, details, is_published } = election
  ShownElection { id, details, is_published, is_over: has_passed(details.date, now) }
}

// An election, and what this user may do to it.
pub data Desk {
  election: ShownElection,
  may_edit_details: Bool,
  may_enter: Bool,
  may_print: Bool,
  may_withdraw: Bool,
  may_publish: Bool,
  may_delete: Bool,
}

pub data ElectionList { elections: List<ShownElection>, may_add: Bool, may_load_sample: Bool }

// The latest election comes first.
export query list(user: User, db: State, now: Now) -> ElectionList {
  elections = access.elections(db, user).sorted_by(election => election.details.date).reversed()
  ElectionList {
    elections: elections.map(election => shown(election, now)),
    may_add: access.may(user.role, :enter),
    may_load_sample: access.may(user.role, :load_sample),
  }
}

export query desk(user: User, db: State, now: Now, election_id: Text) -> Desk {
  election = shown(access.election(db, user, election_id), now)
  is_locked = why_locked(db, election) is not none
  Desk {
    election,
    may_edit_details: access.may(user.role, :enter) and not is_locked,
    may_enter: access.may(user.role, :enter) and not election.is_over,
    may_print: access.may(user.role, :print) and not election.is_over,
    may_withdraw: access.may(user.role, :withdraw) and not election.is_over,
    may_publish: access.may(user.role, :publish),
    may_delete: access.may(user.role, :delete) and not is_locked,
  }
}

export mutation add(edit db: State, edit tx: Tx, details: ElectionDetails) -> Text {
  access.permit(tx, :enter)
  check_date(details.date, tx.now)
  id = tx.new_id()
  db.elections.insert(id, Election { id, details })
  history.record(edit db, edit tx, id, "added the election")
  id
}

export mutation update(
  edit db: State,
  edit tx: Tx,
  election_id: Text,
  change: Edit<ElectionDetails>,
) -> ElectionDetails {
  saved = access.election_to_change(db, tx, election_id, :enter)
  details = change.over(saved.details) catch conflict {
    check_unlocked(db, shown(saved, tx.now))  // If it's locked, there's no use in trying again.
    fail conflict
  }

  if details == saved.details { return details }
  check_unlocked(db, shown(saved, tx.now))
  if details.date != saved.details.date { check_date(details.date, tx.now) }
  db.elections.put(election_id, Election { ..saved, details })
  what = "changed the election to {details.title}, {details.jurisdiction}, on {details.date}"
  history.record(edit db, edit tx, election_id, what)
  details
}

export mutation set_published(edit db: State, edit tx: Tx, election_id: Text, is_published: Bool) {
  saved = access.election_to_change(db, tx, election_id, :publish)
  if is_published == saved.is_published { return }
  db.elections.put(election_id, Election { ..saved, is_published })
  what = if is_published { "published the election" } else { "hid the election from voters" }
  history.record(edit db, edit tx, election_id, what)
}

export mutation delete(edit db: State, edit tx: Tx, seen: Seen<ShownElection>) {
  id = seen.value.id
  election = shown(access.election_to_change(db, tx, id, :delete), tx.now)
  check_unlocked(db, election)
  seen.check_unchanged(election)
  db.elections.remove(id)
  _ = db.precincts.remove_range(:under(id))
  _ = db.districts.remove_range(:under(id))
  _ = db.contests.remove_range(:under(id))
  _ = db.measures.remove_range(:under(id))
  _ = db.rotations.remove_range(:under(id))
  _ = db.withdrawals.remove_range(:under(id))
  _ = db.measure_withdrawals.remove_range(:under(id))
  _ = db.history.remove_range(:under(id))
}

// Why nobody may edit or delete this election, or none if they may. Printing comes first, since
// hiding the election wouldn't help then.
fn why_locked(db: State, election: ShownElection) -> Text? {
  if db.has_printed(election.id) {
    return "Ballots are already printed, so this election can't be edited or deleted."
  }

  if election.is_over and election.is_published {
    return "This election is over, and is a public record. To edit or delete it, a chief clerk has to hide it first."
  }

  none
}

fn check_unlocked(db: State, election: ShownElection) {
  if why_locked(db, election) is some(reason) { fail calls.invalid(reason) }
}

fn check_date(day: time.Date, now: Moment) {
  if has_passed(day, now) {
    fail calls.invalid("That date has already passed.", field: "date")
  }
}
