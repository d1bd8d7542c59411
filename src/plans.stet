// All of one election's records, read into a plain value that its ballots are worked out from.
import calls
import extra/text_order
import server/private_rows { Private, Reader }
import server/store
import ./ballot { PrintedBallot }
import ./names
import ./records { Candidate, Contest, District, Election, Measure, Precinct, Withdrawal }
import ./rotation { Rotation }
import ./state { Rows, State }

pub data Plan {
  election: Election,
  precincts: List<Precinct>,                           // in the order of their numbers
  districts: List<District>,                           // in the order of their names
  contests: List<Contest>,                             // in the order that ballots list them
  measures: List<Measure>,                             // likewise
  rotations: Map<Text, Rotation> = Map(),              // by contest id
  printed: Map<Text, PrintedBallot> = Map(),           // by precinct id
  withdrawals: Map<(Text, Int), Withdrawal> = Map(),   // by contest and candidate
  measure_withdrawals: Map<Text, Withdrawal> = Map(),  // by measure id
}

// An election owns its private rows, and access.stet decides who gets a Reader for them.
pub fn load(db: State, election: Election, reader: Reader) -> Plan {
  claim result.election == election
  claim result.is_read_from(db, election.id, reader.owner)
  claim every at in 1..result.contests.size {
    result.contests[at - 1].position <= result.contests[at].position
  }

  claim every at in 1..result.measures.size {
    result.measures[at - 1].position <= result.measures[at].position
  }

  id = election.id
  Plan {
    election,
    precincts: load_sorted(db.precincts, id, precinct => names.key_of(precinct.details.number)),
    districts: load_sorted(db.districts, id, district => names.key_of(district.name)),
    contests: load_in_order(db.contests, id, reader, contest => contest.position),
    measures: load_in_order(db.measures, id, reader, measure => measure.position),
    rotations: load_rotations(db.rotations, id),
    printed: load_by_id(db.printed, id, reader),
    withdrawals: load_withdrawals(db.withdrawals, id, reader),
    measure_withdrawals: load_by_id(db.measure_withdrawals, id, reader),
  }
}

// Whether the plan has each of this election's rows, and no others. It leaves out their order.
pub spec fn Plan.is_read_from(self, db: State, id: Text, owner: Text) -> Bool {
  is_permutation(@precincts, db.precincts.all().under(id).values())
    and is_permutation(@districts, db.districts.all().under(id).values())
    and is_permutation(
      @contests.map(it => Private(owner, it)),
      db.contests.all().under(id).values(),
    )
    and is_permutation(
      @measures.map(it => Private(owner, it)),
      db.measures.all().under(id).values(),
    )
    and (every key: Text { @rotations.get(key) == db.rotations.row((id, key)) })
    and (every key: Text {
      @printed.get(key).map(it => Private(owner, it)) == db.printed.row((id, key))
    })
    and (every key: (Text, Int) {
      @withdrawals.get(key).map(it => Private(owner, it)) == db.withdrawals.row((id, key.0, key.1))
    })
    and (every key: Text {
      @measure_withdrawals.get(key).map(it => Private(owner, it))
        == db.measure_withdrawals.row((id, key))
    })
}

fn load_sorted<T: Owned + Copy>(rows: Rows<T>, id: Text, text_of: fn(T) -> Text) -> List<T> {
  claim is_permutation(result, rows.all().under(id).values())

  sorted_by_text(rows.all().under(id).values(), text_of)
}

fn sorted_by_text<T: Owned + Copy>(take items: List<T>, text_of: fn(T) -> Text) -> List<T> {
  claim is_permutation(result, old items)

  text_order.sort_by(edit items, text_of)
  items
}

fn load_in_order<T: Owned + Copy + Equal>(
  rows: Rows<Private<T>>,
  id: Text,
  reader: Reader,
  position: pure fn(T) -> Int,
) -> List<T> {
  claim is_permutation(result.map(it => Private(reader.owner, it)), rows.all().under(id).values())
  claim every at in 1..result.size { position(result[at - 1]) <= position(result[at]) }

  stored = rows.all().under(id).values()
  var items = stored.map(row => opened(row, reader))
  prove identical(items.map(it => Private(reader.owner, it)), stored)
  spec unsorted = items
  items.sort_by(item => position(item))
  proof permutation_map(items, unsorted, it => Private(reader.owner, it))
  items
}

fn load_rotations(rows: Rows<Rotation>, id: Text) -> Map<Text, Rotation> {
  claim every key: Text { result.get(key) == rows.row((id, key)) }

  var rotations = Map<Text, Rotation>()
  for row in rows.all().under(id) {
    invariant every key: Text {
      rotations.get(key)
        == if _rest.rows_left().has((id, key)) { none } else { rows.row((id, key)) }
    }

    rotations[row.key().1] = row.value()
  }

  rotations
}

fn load_by_id<T: Owned + Copy + Equal>(
  rows: Rows<Private<T>>,
  id: Text,
  reader: Reader,
) -> Map<Text, T> {
  claim every key: Text { result.has(key) == (rows.row((id, key)) is not none) }
  claim every key, it in result { rows.row((id, key)) == Private(reader.owner, it) }

  var found = Map<Text, T>()
  for row in rows.all().under(id) {
    invariant every key: Text {
      found.has(key) == (rows.row((id, key)) is not none and not _rest.rows_left().has((id, key)))
    }

    invariant every key, it in found { rows.row((id, key)) == Private(reader.owner, it) }

    found[row.key().1] = row.read(it => opened(it, reader))
  }

  found
}

fn load_withdrawals(
  rows: store.Table<(Text, Text, Int), Private<Withdrawal>>,
  id: Text,
  reader: Reader,
) -> Map<(Text, Int), Withdrawal> {
  claim every key: (Text, Int) {
    result.has(key) == (rows.row((id, key.0, key.1)) is not none)
  }

  claim every key, it in result { rows.row((id, key.0, key.1)) == Private(reader.owner, it) }

  var withdrawals = Map<(Text, Int), Withdrawal>()
  for row in rows.all().under(id) {
    invariant every key: (Text, Int) {
      withdrawals.has(key)
        == (rows.row((id, key.0, key.1)) is not none
          and not _rest.rows_left().has((id, key.0, key.1)))
    }

    invariant every key, it in withdrawals {
      rows.row((id, key.0, key.1)) == Private(reader.owner, it)
    }

    (_, contest_id, candidate_id) = row.key()
    withdrawals[(contest_id, candidate_id)] = opened(row.value(), reader)
  }

  withdrawals
}

fn opened<T: Owned + Copy>(row: Private<T>, reader: Reader) -> T {
  row.read(reader) else panic("an election owns the rows that are under its id")
}

pub fn Plan.precinct(self, id: Str) -> Precinct {
  @precincts.first_where(precinct => precinct.id == id)
    else fail calls.not_found("We can't find that precinct. It may have been deleted.")
}

pub fn Plan.district(self, id: Str) -> District {
  @districts.first_where(district => district.id == id)
    else fail calls.not_found("We can't find that district. It may have been deleted.")
}

pub fn Plan.district_named(self, name: Str) -> District? {
  wanted = names.key_of(name)
  @districts.first_where(district => names.key_of(district.name) == wanted)
}

pub fn Plan.contest(self, id: Str) -> Contest {
  @contests.first_where(contest => contest.id == id)
    else fail calls.not_found("We can't find that contest. It may have been deleted.")
}

pub fn Plan.measure(self, id: Str) -> Measure {
  @measures.first_where(measure => measure.id == id)
    else fail calls.not_found("We can't find that measure. It may have been deleted.")
}

// ## Areas

// Whether a precinct votes in a contest or on a measure that has this district, or that has none.
pub fn Plan.covers(self, district_id: Text?, precinct_id: Str) -> Bool {
  // The ballots' claims call this too, so only this one would notice a mistake in it.
  claim result
    == (district_id is none or any district in @districts {
      district_id == district.id and district.precincts.has(precinct_id)
    })

  id = district_id else return true
  @districts.any(district => district.id == id and district.precincts.has(precinct_id))
}

// The name of a district, or else of the whole county or city.
pub fn Plan.area_name(self, district_id: Text?) -> Text {
  claim if district_id is none { result == @election.details.jurisdiction }
  claim if any district in @districts { district.id == district_id } {
    any district in @districts { district.id == district_id and result == district.name }
  }

  district = @districts.first_where(it => it.id == district_id)
  district?.name else @election.details.jurisdiction
}

// ## Which ballots have a contest

// The ids of a contest's precincts, in the order of their numbers.
pub fn Plan.covered_by(self, contest: Contest) -> List<Text> {
  @precincts
    .map(precinct => copy precinct.id)
    .filter(id => @covers(contest.details.district_id, id))
}

// Whether any of the contest's ballots has been printed.
pub fn Plan.is_in_print(self, contest: Contest) -> Bool {
  claim result == any _, printed in @printed {
    any section in printed.ballot.sections { section.contest_id == contest.id }
  }

  @printed.any((_, printed) => printed.ballot.section_for(contest) is not none)
}

// ## Who is running, and in what order

pub fn Plan.has_withdrawn(self, contest: Contest, candidate: Candidate) -> Bool {
  @withdrawals.has((contest.id, candidate.id))
}

// These are in their starting order.
pub fn Plan.running_in(self, contest: Contest) -> List<Candidate> {
  contest.candidates.filter(candidate => not @has_withdrawn(contest, candidate))
}

pub fn Plan.rotation_of(self, contest: Contest) -> read Rotation {
  from self

  @rotations.get(contest.id) else panic("every contest is rotated before it's saved")
}

// The candidates as they're listed in a precinct that the contest covers.
pub fn Plan.order_in(self, contest: Contest, precinct_id: Str) -> List<Candidate> {
  claim @rotations.get(contest.id) is some(saved)
    and saved.orders.get(precinct_id) == result.map(it => it.id)
  claim every listed in result { contest.candidates.has(listed) }

  order =
    @rotation_of(contest).orders.get(precinct_id) else panic("each of its precincts has an order")
  order.map(
    id => contest.candidates.first_where(it => it.id == id)
      else panic("an order has only its candidates")
  )
}

// ## Which ballots have a measure

// The measures that belong on a precinct's ballot, in order. A withdrawn one stays only where it
// was printed.
pub fn Plan.measures_on(self, precinct_id: Str) -> List<Measure> {
  @measures.filter(measure => {
    @covers(measure.details.district_id, precinct_id)
      and (not @measure_withdrawals.has(measure.id) or @was_printed_with(measure, precinct_id))
  })
}

pub fn Plan.was_printed_with(self, measure: Measure, precinct_id: Str) -> Bool {
  @printed.get(precinct_id) is some(printed)
    and printed.ballot.measures.any(it => it.id == measure.id)
}

// Returns the number of a precinct whose printed ballot has the measure.
pub fn Plan.first_printed_with(self, measure: Measure) -> Text? {
  @precincts.first_where(precinct => @was_printed_with(measure, precinct.id))?.details.number
}
