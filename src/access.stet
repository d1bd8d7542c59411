// Who may see and do what. Queries and mutations get their rows from these functions, and don't
// test the user themselves.
import calls
import server/backend { Tx, User }
import server/private_rows { Private }
import ./plans
import ./plans { Plan }
import ./records { Election, HistoryLine, has_passed }
import ./roles { Role }
import ./state { State }

// The owner of the rows that voters never see.
pub const office = "office"

// What someone may want to do, and the lowest role that may.
pub table Action | least: Role | refusal: Str {
  enter          | :clerk      | "Only a clerk can change an election."
  print          | :chief      | "Only a chief clerk can mark ballots as printed."
  withdraw       | :chief      | "Only a chief clerk can record or undo a withdrawal."
  publish        | :chief      | "Only a chief clerk can publish or hide an election."
  delete         | :chief      | "Only a chief clerk can delete an election."
  load_sample    | :chief      | "Only a chief clerk can load the sample election."
}

pub fn may(rank: Int, action: Action) -> Bool { rank >= action.least.rank() }

pub fn permit(tx: Tx, action: Action) {
  if not may(tx.role, action) { fail calls.forbidden(action.refusal) }
}

// ## The office

// Everyone who has an account works in the office, and may see every election.
pub fn elections(db: State, _user: User) -> List<Election> { db.elections.all().values() }

pub fn election(db: State, _user: User, id: Str) -> Election { find_election(db, id) }

pub fn election_to_change(db: State, tx: Tx, id: Str, action: Action) -> Election {
  permit(tx, action)
  find_election(db, id)
}

pub fn plan(db: State, _user: User, id: Str) -> Plan {
  plans.load(db, find_election(db, id), private_rows.read_as(id))
}

pub fn plan_to_change(db: State, tx: Tx, id: Str, action: Action) -> Plan {
  claim if succeeds { may(tx.role, action) }
  claim if succeeds {
    db.elections.row(id) == result.election
      and result.election.id == id
      and result.is_read_from(db, id, id)
      and not has_passed(result.election.details.date, tx.now)
  }

  found = election_to_change(db, tx, id, action)
  if has_passed(found.details.date, tx.now) {
    fail calls.forbidden("This election is over, so it can't be changed.")
  }

  plans.load(db, found, private_rows.read_as(id))
}

pub fn history_line(_user: User, stored: Private<HistoryLine>) -> HistoryLine {
  stored.read(private_rows.read_as(office)) else panic("the office owns its history")
}

// ## Voters

pub fn published_elections(db: State) -> List<Election> {
  claim every found in result { found.is_published }

  db.elections.all().values().filter(found => found.is_published)
}

// A voter can't tell an election that's hidden from one that doesn't exist.
pub fn published_plan(db: State, id: Str) -> Plan {
  claim succeeds == (db.elections.row(id) is some(saved) and saved.is_published)
  claim if fails error { identical(error, calls.not_found(no_such_election)) }
  claim if succeeds {
    db.elections.row(id) == result.election and result.is_read_from(db, id, id)
  }

  found = find_election(db, id)
  if not found.is_published { fail calls.not_found(no_such_election) }
  plans.load(db, found, private_rows.read_as(id))
}

const no_such_election = "We can't find that election."

fn find_election(db: State, id: Str) -> Election {
  found = db.elections.get(id) else fail calls.not_found(no_such_election)
  if found.id != id { panic("an election is saved under its own id") }
  found
}
