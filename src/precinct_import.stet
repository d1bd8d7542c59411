// Adding many precincts at once, with their districts, from a spreadsheet or another election.
import calls
import server/backend { Tx, User }
import ./access
import ./history
import ./names
import ./plans { Plan }
import ./precinct_sheet { Arrival, read_sheet }
import ./rebuild
import ./records { District, Precinct }
import ./state { State, differs_only_under }

// Both of these return how many were added. If any precinct is refused, none is added.
export mutation from_sheet(edit db: State, edit tx: Tx, election_id: Text, rows: Text) -> Int {
  plan = access.plan_to_change(db, tx, election_id, :enter)
  add_all(edit db, edit tx, plan, read_sheet(rows), "a spreadsheet")
}

export mutation from_election(
  user: User,
  edit db: State,
  edit tx: Tx,
  election_id: Text,
  source_id: Text,
) -> Int {
  plan = access.plan_to_change(db, tx, election_id, :enter)
  source = access.plan(db, user, source_id)
  arrivals = source.precincts.map(precinct => Arrival {
    details: precinct.details,
    districts: source.districts.filter(it => it.precincts.has(precinct.id)).map(it => copy it.name),
  })

  add_all(edit db, edit tx, plan, arrivals, source.election.details.title)
}

fn add_all(edit db: State, edit tx: Tx, plan: Plan, arrivals: [Arrival], source: Str) -> Int {
  check_numbers(plan, arrivals)
  election_id = plan.election.id
  var districts = Map.of(plan.districts, it => (names.key_of(it.name), copy it))
  for arrival in arrivals {
    invariant differs_only_under(db.precincts, (old db).precincts, election_id)

    id = tx.new_id()
    db.precincts.put((election_id, id), Precinct { id, details: arrival.details })
    for name in arrival.districts {
      new_district = District { id: tx.new_id(), name, precincts: Set() }
      _ = districts.get_or_insert(names.key_of(name), new_district).precincts.add(id)
    }
  }

  for district in districts.values() {
    invariant differs_only_under(db.districts, (old db).districts, election_id)

    db.districts.put((election_id, district.id), district)
  }

  rebuild.ballots(edit db, tx, election_id)
  what = "added {arrivals.size.with_noun("precinct", "precincts")} from {source}"
  history.record(edit db, edit tx, election_id, what)
  arrivals.size
}

fn check_numbers(plan: Plan, arrivals: [Arrival]) {
  if arrivals.is_empty() { fail calls.invalid("There are no precincts there to add.") }
  var taken = Set.of(plan.precincts.map(it => names.key_of(it.details.number)))
  for arrival in arrivals {
    number = names.key_of(arrival.details.number)
    if taken.has(number) {
      fail calls.invalid(
        "Precinct {arrival.details.number} would be there twice, so nothing was added."
      )
    }

    _ = taken.add(number)
  }
}
