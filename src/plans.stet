// All of one election's records, read into a plain value that its ballots are worked out from.
import calls
import unicode
import extra/text_order
import ./records { District, Election, Precinct }
import ./state { State }

pub data Plan {
  election: Election,
  precincts: List<Precinct>,  // in the order of their numbers
  districts: List<District>,  // in the order of their names
}

pub fn load(db: State, election: Election) -> Plan {
  var precincts = db.precincts.all().under(election.id).values()
  text_order.sort_by(edit precincts, precinct => precinct.details.number)
  var districts = db.districts.all().under(election.id).values()
  text_order.sort_by(edit districts, district => district.name)
  Plan { election, precincts, districts }
}

pub fn Plan.precinct(self, id: Str) -> Precinct {
  @precincts.first_where(precinct => precinct.id == id)
    else fail calls.not_found("We can't find that precinct. It may have been deleted.")
}

pub fn Plan.district(self, id: Str) -> District {
  @districts.first_where(district => district.id == id)
    else fail calls.not_found("We can't find that district. It may have been deleted.")
}

pub fn Plan.district_named(self, name: Str) -> District? {
  wanted = unicode.name_key(name)
  @districts.first_where(district => unicode.name_key(district.name) == wanted)
}
