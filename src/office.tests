// The people and the records that scenes start from. A scene begins on 2027-03-01.
import calls { Edit, ExportCall, Seen }
import test_tabs { BrowserTab }
import time
import server/scenarios {
  Checkpoint, TestClient, anonymous, as_user, becomes_true, checkpoint, last_as_reply, wait,
}
import ./account
import ./ballot { Ballot }
import ./candidates
import ./contests { ShownCandidate, ShownContest }
import ./districts { DistrictDetails, ShownDistrict }
import ./elections { ShownElection }
import ./fairness
import ./history
import ./measure_withdrawals
import ./measures { ShownMeasure }
import ./people
import ./precincts
import ./printing { SeenBallot }
import ./proofs { Proof }
import ./records {
  CandidateDetails, ContestDetails, ElectionDetails, MeasureDetails, PrecinctDetails,
}
import ./reset
import ./roles { Role }
import ./sample
import ./withdrawals

// ## People

pub fn chief() -> TestClient { signed_in("admin") }
pub fn clerk(name: Str = "cleo") -> TestClient { invited(name, :clerk).0 }
pub fn proofreader() -> TestClient { invited("pru", :proofreader).0 }

// The settings in `play` add a chief clerk, who is `signed_in("admin")`.
pub fn signed_in(name: Str) -> TestClient {
  signing_in = Server.account.sign_in("{name}@example.com", "a-password")
  as_user(name).with_login(anonymous().post_call(signing_in))
}

pub fn sign_in_by_form(tab: BrowserTab, name: Str, password: Str) {
  tab.type("Email", "{name}@example.com")
  tab.type("Password", password)
  tab.click("Sign in")
}

// Returns someone whom the chief has invited, and their account's id.
pub fn invited(name: Str, role: Role = :proofreader, shown_as: Str? = none) -> (TestClient, Text) {
  admin = signed_in("admin")
  accept(send_invitation(admin, name, role, shown_as))
  (signed_in(name), id_of(admin, name))
}

// Returns the code in their link.
pub fn send_invitation(staff: TestClient, name: Str, role: Role, shown_as: Str? = none) -> Text {
  since = checkpoint()
  staff.send(Server.people.invite(shown_as else name, "{name}@example.com", role))
  mailed_code(name, since)
}

pub fn accept(code: Str) {
  anonymous().send(Server.reset.set_password(code, "a-password"))
}

pub fn id_of(staff: TestClient, name: Str) -> Text {
  everyone = staff.send(Server.people.list())
  copy (everyone.first_where(it => it.email == "{name}@example.com") else panic("not listed")).id
}

// Returns the code in the newest mail to them, which starts with a link that ends in that.
pub fn mailed_code(name: Str, since: Checkpoint) -> Text {
  to_them: Text = "MAIL {name.lower_ascii()}@example.com"
  expect becomes_true(20s, () => not since.outgoing_calls(to_them).is_empty())
  line = copy last_as_reply(since.outgoing_calls(to_them)).body.lines()[0]
  Text(line.cut('#').1 else panic("that isn't a link"))
}

// Names that are already taken, or that look like each other.
pub table Namesake | name: Str {
  ann              | "Ann Lee"
  lookalike        | "ann  lee"
  numbered         | "Ann Lee (2)"
  chief            | "Chief Clerk"
}

// ## An election

pub fn day(text: Str) -> time.Date { time.Date.parse(text) else panic("not a date") }

pub fn election_on(date: Str) -> ElectionDetails {
  ElectionDetails { title: "Spring Election", jurisdiction: "Alder County", date: day(date) }
}

// Lets ten days pass, by when an election on 2027-03-09 is over. That's the day of `empty_office`
// and `small_town`.
pub fn wait_past_election_day() { wait(240h) }

// One election, as the chief clerk works on it.
pub data Office { chief: TestClient, id: Text }

pub fn empty_office() -> Office {
  client = chief()
  Office { id: client.send(Server.elections.add(election_on("2027-03-09"))), chief: client }
}

pub fn Office.election(self) -> ShownElection {
  copy @chief.send(Server.elections.desk(@id)).election
}

pub fn Office.publish(self) { @chief.send(Server.elections.set_published(@id, true)) }

pub fn precinct_numbered(number: Str) -> PrecinctDetails {
  PrecinctDetails { number, name: "Area {number}" }
}

pub fn Office.add_precinct(self, number: Str) -> Text {
  @chief.send(Server.precincts.add(@id, precinct_numbered(number)))
}

pub fn Office.deleting_precinct(self, number: Str) -> ExportCall<()> {
  found = @chief.send(Server.precincts.list(@id)).first_where(it => it.details.number == number)
    else panic("there's no such precinct")
  Server.precincts.delete(@id, Seen.of(found))
}

pub fn Office.add_district(self, name: Str, precincts: List<Text>) -> Text {
  @chief.send(Server.districts.add(@id, DistrictDetails { name, precincts }))
}

pub fn Office.districts(self) -> List<ShownDistrict> { @chief.send(Server.districts.list(@id)) }

pub fn Office.editing_district(
  self,
  id: Str,
  change: fn(edit DistrictDetails),
) -> ExportCall<DistrictDetails> {
  saved =
    @districts().first_where(it => it.id == id)?.details else panic("there's no such district")
  var wanted = copy saved
  change(edit wanted)
  Server.districts.update(@id, id, Edit.of(saved, wanted))
}

pub fn Office.edit_district(self, id: Str, change: fn(edit DistrictDetails)) {
  _ = @chief.send(@editing_district(id, change))
}

pub fn Office.add_contest(self, title: Str, district_id: Text? = none, names: [Str] = []) -> Text {
  id = @chief.send(Server.contests.add(@id, ContestDetails { title, district_id }))
  for name in names { @add_candidate(id, name) }
  id
}

pub fn Office.add_candidate(self, contest_id: Str, name: Str) {
  _ = @chief.send(Server.candidates.add(@id, contest_id, CandidateDetails { name }))
}

pub fn Office.contest(self, id: Str) -> ShownContest { @chief.send(Server.contests.one(@id, id)) }

pub fn Office.contests(self) -> List<ShownContest> { @chief.send(Server.contests.list(@id)) }

pub fn Office.candidate(self, contest_id: Str, name: Str) -> ShownCandidate {
  @contest(contest_id).candidates.first_where(it => it.details.name == name)
    else panic("there's no such candidate")
}

pub fn Office.withdrawing(self, contest_id: Str, name: Str) -> ExportCall<()> {
  Server.withdrawals.record(@id, contest_id, Seen.of(@candidate(contest_id, name)), "")
}

pub fn Office.withdraw(self, contest_id: Str, name: Str) {
  @chief.send(@withdrawing(contest_id, name))
}

// How many of a contest's ballots each name is first on.
pub fn Office.tops(self, contest_id: Str) -> List<Int> {
  @chief.send(Server.fairness.of_contest(@id, contest_id)).shares.map(it => it.tops)
}

pub fn measure_labeled(label: Str, district_id: Text? = none) -> MeasureDetails {
  MeasureDetails { label, title: "Park Bond", question: "Shall we borrow?", district_id }
}

pub fn Office.add_measure(self, label: Str, district_id: Text? = none) -> Text {
  @chief.send(Server.measures.add(@id, measure_labeled(label, district_id)))
}

pub fn Office.measures(self) -> List<ShownMeasure> { @chief.send(Server.measures.list(@id)) }

pub fn Office.measure(self, label: Str) -> ShownMeasure {
  @measures().first_where(it => it.details.label == label) else panic("there's no such measure")
}

pub fn Office.edit_measure(self, label: Str, change: fn(edit MeasureDetails)) {
  saved = @measure(label)
  var wanted = copy saved.details
  change(edit wanted)
  _ = @chief.send(Server.measures.update(@id, saved.id, Edit.of(saved.details, wanted)))
}

pub fn Office.delete_measure(self, label: Str) {
  @chief.send(Server.measures.delete(@id, Seen.of(@measure(label))))
}

pub fn Office.withdrawing_measure(self, label: Str, note: Str = "") -> ExportCall<()> {
  Server.measure_withdrawals.record(@id, Seen.of(@measure(label)), note)
}

pub fn Office.withdraw_measure(self, label: Str) { @chief.send(@withdrawing_measure(label)) }

// The newest line comes first.
pub fn Office.history(self) -> List<Text> {
  @chief.send(Server.history.list(@id, none)).entries.map(it => "{it.who} {it.what}")
}

// ## Its ballots, by precinct number

pub fn Office.proof_of(self, number: Str) -> Proof {
  listed = @chief.send(Server.proofs.list(@id))
  found = listed.first_where(it => it.number == number) else panic("there's no such precinct")
  @chief.send(Server.proofs.one(@id, found.precinct_id))
}

pub fn Office.ballot(self, number: Str) -> Text { in_words(@proof_of(number).ballot) }

// The numbers of the precincts whose ballots have this measure.
pub fn Office.voting_on(self, label: Str) -> List<Text> {
  @proofs()
    .filter(shown => shown.ballot.measures.any(it => it.label == label))
    .map(it => copy it.summary.number)
}

pub fn Office.proofs(self) -> List<Proof> {
  listed = @chief.send(Server.proofs.list(@id))
  listed.map(it => @chief.send(Server.proofs.one(@id, it.precinct_id)))
}

// The call that marks these precincts' ballots, as they are now.
pub fn Office.printing(self, numbers: [Str]) -> ExportCall<()> {
  seen = numbers.map(number => {
    summary = copy @proof_of(number).summary
    SeenBallot { precinct_id: summary.precinct_id, fingerprint: summary.fingerprint }
  })

  Server.printing.mark_printed(@id, Seen.of(seen))
}

pub fn Office.print(self, numbers: [Str]) { @chief.send(@printing(numbers)) }

pub fn in_words(ballot: Ballot) -> Text {
  lines = ballot.sections.map(section => {
    "{section.title}: {section.candidates.map(it => copy it.details.name).join(" ")}"
  })

  lines.join("; ")
}

// ## Elections to start from

// Four precincts, numbered from 1. The ward has 1 and 2, and the water district has 2 and 3.
pub data Town {
  office: Office,
  precincts: List<Text>,
  ward: Text,
  mayor: Text,
  council: Text,
  water_board: Text,
}

pub fn small_town() -> Town {
  office = empty_office()
  precincts: List<Text> = ["1", "2", "3", "4"].map(number => office.add_precinct(number))
  ward = office.add_district("Ward", precincts[..2])
  water = office.add_district("Water", precincts[1..3])
  mayor = office.add_contest("Mayor", names: ["Ada", "Ben", "Cy"])
  council = office.add_contest("Council", ward, names: ["Di", "Ed"])
  water_board = office.add_contest("Water Board", water, names: ["Flo", "Gus"])
  Town { office, precincts, ward, mayor, council, water_board }
}

// The small town. The Dam is for the water district, and the other measures are for the ward, so
// precinct 4 has none.
pub fn town_with_measures() -> Town {
  town = small_town()
  for label in ["Bond", "Levy", "Charter"] { _ = town.office.add_measure(label, town.ward) }
  _ = town.office.add_measure("Dam", town.office.contest(town.water_board).details.district_id)
  town
}

// The sample election, published. Its day is 2027-05-04. Its records' ids are the names in
// sample.stet's tables, such as "executive" and "ward_2".
pub fn sample_office() -> Office {
  client = chief()
  office = Office { id: client.send(Server.sample.load()), chief: client }
  office.publish()
  office
}
