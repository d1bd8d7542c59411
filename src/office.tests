// The people and the records that scenes start from. A scene begins on 2027-03-01.
import calls { Edit, ExportCall, Seen }
import time
import server/scenarios { TestClient }
import ./account { signed_in }
import ./ballot { Ballot }
import ./candidates
import ./contests { ShownCandidate, ShownContest }
import ./districts { DistrictDetails, ShownDistrict }
import ./elections { ShownElection }
import ./history
import ./measure_withdrawals
import ./measures { ShownMeasure }
import ./people { invited }
import ./precincts
import ./printing { SeenBallot }
import ./proofs { Proof }
import ./records {
  CandidateDetails, ContestDetails, ElectionDetails, MeasureDetails, PrecinctDetails,
}
import ./sample
import ./withdrawals

pub fn chief() -> TestClient { signed_in("admin") }
pub fn clerk(name: Str = "cleo") -> TestClient { invited(name, :clerk).0 }
pub fn proofreader() -> TestClient { invited("pru", :proofreader).0 }

pub fn day(text: Str) -> time.Date { time.Date.parse(text) else panic("not a date") }

pub fn election_on(date: Str) -> ElectionDetails {
  ElectionDetails { title: "Spring Election", jurisdiction: "Alder County", date: day(date) }
}

// One election, as the chief clerk works on it.
pub data Office { chief: TestClient, id: Text }

pub fn empty_office() -> Office {
  client = chief()
  Office { id: client.send(Server.elections.add(election_on("2027-03-09"))), chief: client }
}

pub fn Office.election(self) -> ShownElection {
  copy @chief.send(Server.elections.desk(@id)).election
}

pub fn Office.publish(self) { @chief.send(Server.elections.set_published(@id, true)) }

pub fn precinct_numbered(number: Str) -> PrecinctDetails {
  PrecinctDetails { number, name: "Area {number}" }
}

pub fn Office.add_precinct(self, number: Str) -> Text {
  @chief.send(Server.precincts.add(@id, precinct_numbered(number)))
}

pub fn Office.deleting_precinct(self, number: Str) -> ExportCall<()> {
  found = @chief.send(Server.precincts.list(@id)).first_where(it => it.details.number == number)
    else panic("there's no such precinct")
  Server.precincts.delete(@id, Seen.of(found))
}

pub fn Office.add_district(self, name: Str, precincts: List<Text>) -> Text {
  @chief.send(Server.districts.add(@id, DistrictDetails { name, precincts }))
}

pub fn Office.districts(self) -> List<ShownDistrict> { @chief.send(Server.districts.list(@id)) }

pub fn Office.edit_district(self, id: Str, change: fn(edit DistrictDetails)) {
  saved =
    @districts().first_where(it => it.id == id)?.details else panic("there's no such district")
  var wanted = copy saved
  change(edit wanted)
  _ = @chief.send(Server.districts.update(@id, id, Edit.of(saved, wanted)))
}

pub fn Office.add_contest(self, title: Str, district_id: Text? = none, names: [Str] = []) -> Text {
  id = @chief.send(Server.contests.add(@id, ContestDetails { title, district_id }))
  for name in names { @add_candidate(id, name) }
  id
}

pub fn Office.add_candidate(self, contest_id: Str, name: Str) {
  _ = @chief.send(Server.candidates.add(@id, contest_id, CandidateDetails { name }))
}

pub fn Office.contest(self, id: Str) -> ShownContest { @chief.send(Server.contests.one(@id, id)) }

pub fn Office.contests(self) -> List<ShownContest> { @chief.send(Server.contests.list(@id)) }

pub fn measure_labeled(label: Str, district_id: Text? = none) -> MeasureDetails {
  MeasureDetails { label, title: "Park Bond", question: "Shall we borrow?", district_id }
}

pub fn Office.add_measure(self, label: Str, district_id: Text? = none) -> Text {
  @chief.send(Server.measures.add(@id, measure_labeled(label, district_id)))
}

pub fn Office.measures(self) -> List<ShownMeasure> { @chief.send(Server.measures.list(@id)) }

pub fn Office.measure(self, label: Str) -> ShownMeasure {
  @measures().first_where(it => it.details.label == label) else panic("there's no such measure")
}

pub fn Office.withdrawing_measure(self, label: Str, note: Str = "") -> ExportCall<()> {
  Server.measure_withdrawals.record(@id, Seen.of(@measure(label)), note)
}

pub fn Office.withdraw_measure(self, label: Str) { @chief.send(@withdrawing_measure(label)) }

// The newest line comes first.
pub fn Office.history(self) -> List<Text> {
  @chief.send(Server.history.list(@id, none)).entries.map(it => copy it.what)
}

// Four precincts, numbered from 1. The ward has 1 and 2, and the water district has 2 and 3.
pub data Town {
  office: Office,
  precincts: List<Text>,
  ward: Text,
  mayor: Text,
  council: Text,
  water_board: Text,
}

pub fn small_town() -> Town {
  office = empty_office()
  precincts: List<Text> = ["1", "2", "3", "4"].map(number => office.add_precinct(number))
  ward = office.add_district("Ward", precincts[..2])
  water = office.add_district("Water", precincts[1..3])
  mayor = office.add_contest("Mayor", names: ["Ada", "Ben", "Cy"])
  council = office.add_contest("Council", ward, names: ["Di", "Ed"])
  water_board = office.add_contest("Water Board", water, names: ["Flo", "Gus"])
  Town { office, precincts, ward, mayor, council, water_board }
}

// The sample election, published. Its day is 2027-05-04, and its ward is Council Ward 2.
pub fn sample_town() -> Town {
  client = chief()
  office = Office { id: client.send(Server.sample.load()), chief: client }
  office.publish()
  Town {
    precincts: office.chief.send(Server.precincts.list(office.id)).map(it => copy it.id),
    office,
    ward: "ward_2",
    mayor: "executive",
    council: "council_2",
    water_board: "water_board",
  }
}

pub fn Town.proof_of(self, number: Str) -> Proof {
  listed = @office.chief.send(Server.proofs.list(@office.id))
  found = listed.first_where(it => it.number == number) else panic("there's no such precinct")
  @office.chief.send(Server.proofs.one(@office.id, found.precinct_id))
}

pub fn Town.ballot(self, number: Str) -> Text { in_words(@proof_of(number).ballot) }

// The numbers of the precincts whose ballots have this measure.
pub fn Town.voting_on(self, label: Str) -> List<Text> {
  @proofs()
    .filter(shown => shown.ballot.measures.any(it => it.label == label))
    .map(it => copy it.summary.number)
}

pub fn Town.proofs(self) -> List<Proof> {
  listed = @office.chief.send(Server.proofs.list(@office.id))
  listed.map(it => @office.chief.send(Server.proofs.one(@office.id, it.precinct_id)))
}

// The call that marks these precincts' ballots, as they are now.
pub fn Town.printing(self, numbers: [Str]) -> ExportCall<()> {
  seen = numbers.map(number => {
    summary = copy @proof_of(number).summary
    SeenBallot { precinct_id: summary.precinct_id, fingerprint: summary.fingerprint }
  })

  Server.printing.mark_printed(@office.id, Seen.of(seen))
}

pub fn Town.print(self, numbers: [Str]) { @office.chief.send(@printing(numbers)) }

pub fn Town.candidate(self, contest_id: Str, name: Str) -> ShownCandidate {
  @office.contest(contest_id).candidates.first_where(it => it.details.name == name)
    else panic("there's no such candidate")
}

pub fn Town.withdrawing(self, contest_id: Str, name: Str) -> ExportCall<()> {
  Server.withdrawals.record(@office.id, contest_id, Seen.of(@candidate(contest_id, name)), "")
}

pub fn Town.withdraw(self, contest_id: Str, name: Str) {
  @office.chief.send(@withdrawing(contest_id, name))
}

pub fn in_words(ballot: Ballot) -> Text {
  lines = ballot.sections.map(section => {
    "{section.title}: {section.candidates.map(it => copy it.details.name).join(" ")}"
  })

  lines.join("; ")
}
