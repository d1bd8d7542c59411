// All of one election's records, read into a plain value that its ballots are worked out from.
import calls
import unicode
import extra/text_order
import server/private_rows { Private, Reader }
import ./ballot { PrintedBallot }
import ./records { Candidate, Contest, District, Election, Precinct, Withdrawal }
import ./rotation { Rotation }
import ./state { State }

pub data Plan {
  election: Election,
  precincts: List<Precinct>,                          // in the order of their numbers
  districts: List<District>,                          // in the order of their names
  contests: List<Contest>,                            // in the order that ballots list them
  rotations: Map<Text, Rotation> = Map(),             // by contest id
  printed: Map<Text, PrintedBallot> = Map(),          // by precinct id
  withdrawals: Map<(Text, Int), Withdrawal> = Map(),  // by contest and candidate
}

// An election owns its private rows, and access.stet decides who gets a Reader for them.
pub fn load(db: State, election: Election, reader: Reader) -> Plan {
  id = election.id
  var plan = Plan {
    election,
    precincts: db.precincts.all().under(id).values(),
    districts: db.districts.all().under(id).values(),
    contests: db.contests.all().under(id).values().map(row => opened(row, reader)),
  }

  text_order.sort_by(edit plan.precincts, precinct => precinct.details.number)
  text_order.sort_by(edit plan.districts, district => district.name)
  plan.contests.sort_by(contest => contest.position)
  for row in db.rotations.all().under(id) { plan.rotations[row.key().1] = row.value() }
  for row in db.printed.all().under(id) {
    plan.printed[row.key().1] = row.read(it => opened(it, reader))
  }

  for row in db.withdrawals.all().under(id) {
    (_, contest_id, candidate_id) = row.key()
    plan.withdrawals[(contest_id, candidate_id)] = opened(row.value(), reader)
  }

  plan
}

fn opened<T: Owned + Copy>(row: Private<T>, reader: Reader) -> T {
  row.read(reader) else panic("an election owns the rows that are under its id")
}

pub fn Plan.precinct(self, id: Str) -> Precinct {
  @precincts.first_where(precinct => precinct.id == id)
    else fail calls.not_found("We can't find that precinct. It may have been deleted.")
}

pub fn Plan.district(self, id: Str) -> District {
  @districts.first_where(district => district.id == id)
    else fail calls.not_found("We can't find that district. It may have been deleted.")
}

pub fn Plan.district_named(self, name: Str) -> District? {
  wanted = unicode.name_key(name)
  @districts.first_where(district => unicode.name_key(district.name) == wanted)
}

pub fn Plan.contest(self, id: Str) -> Contest {
  @contests.first_where(contest => contest.id == id)
    else fail calls.not_found("We can't find that contest. It may have been deleted.")
}

// ## Who votes in a contest

pub fn Plan.covers(self, contest: Contest, precinct_id: Str) -> Bool {
  // The ballots' claims call this too, so only this one would notice a mistake in it.
  claim result
    == (contest.details.district_id is none or any district in @districts {
      contest.details.district_id == district.id and district.precincts.has(precinct_id)
    })

  district_id = contest.details.district_id else return true
  @districts.any(district => district.id == district_id and district.precincts.has(precinct_id))
}

// The ids of a contest's precincts, in the order of their numbers.
pub fn Plan.covered_by(self, contest: Contest) -> List<Text> {
  @precincts.map(precinct => copy precinct.id).filter(id => @covers(contest, id))
}

// The name of a contest's district, or else of the whole county or city.
pub fn Plan.area_of(self, contest: Contest) -> Text {
  district = @districts.first_where(it => it.id == contest.details.district_id)
  district?.name else @election.details.jurisdiction
}

// Whether any of the contest's ballots has been printed.
pub fn Plan.is_in_print(self, contest: Contest) -> Bool {
  claim result == any _, printed in @printed {
    any section in printed.ballot.sections { section.contest_id == contest.id }
  }

  @printed.any((_, printed) => printed.ballot.section_for(contest) is not none)
}

// ## Who is running, and in what order

pub fn Plan.has_withdrawn(self, contest: Contest, candidate: Candidate) -> Bool {
  @withdrawals.has((contest.id, candidate.id))
}

// These are in their starting order.
pub fn Plan.running_in(self, contest: Contest) -> List<Candidate> {
  contest.candidates.filter(candidate => not @has_withdrawn(contest, candidate))
}

pub fn Plan.rotation_of(self, contest: Contest) -> read Rotation {
  from self

  @rotations.get(contest.id) else panic("every contest is rotated before it's saved")
}

// The candidates as they're listed in a precinct that the contest covers.
pub fn Plan.order_in(self, contest: Contest, precinct_id: Str) -> List<Candidate> {
  claim @rotations.get(contest.id) is some(saved)
    and saved.orders.get(precinct_id) == result.map(it => it.id)
  claim every listed in result { contest.candidates.has(listed) }

  order =
    @rotation_of(contest).orders.get(precinct_id) else panic("each of its precincts has an order")
  order.map(
    id => contest.candidates.first_where(it => it.id == id)
      else panic("an order has only its candidates")
  )
}
