// All of one election's records, read into a plain value that its ballots are worked out from.
import calls
import extra/text_order
import ./records { Election, Precinct }
import ./state { State }

pub data Plan {
  election: Election,
  precincts: List<Precinct>,  // in the order of their numbers
}

pub fn load(db: State, election: Election) -> Plan {
  var precincts = db.precincts.all().under(election.id).values()
  text_order.sort_by(edit precincts, precinct => precinct.details.number)
  Plan { election, precincts }
}

pub fn Plan.precinct(self, id: Str) -> Precinct {
  @precincts.first_where(precinct => precinct.id == id)
    else fail calls.not_found("We can't find that precinct. It may have been deleted.")
}
