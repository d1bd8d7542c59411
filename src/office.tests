// The people and the records that scenes start from. A scene begins on 2027-03-01.
import time
import server/scenarios { TestClient }
import ./account { signed_in }
import ./candidates
import ./contests { ShownContest }
import ./districts { DistrictDetails, ShownDistrict }
import ./elections { ShownElection }
import ./people { invited }
import ./precincts
import ./records { CandidateDetails, ContestDetails, ElectionDetails, PrecinctDetails }

pub fn chief() -> TestClient { signed_in("admin") }
pub fn clerk(name: Str = "cleo") -> TestClient { invited(name, :clerk).0 }
pub fn proofreader() -> TestClient { invited("pru", :proofreader).0 }

pub fn day(text: Str) -> time.Date { time.Date.parse(text) else panic("not a date") }

pub fn election_on(date: Str) -> ElectionDetails {
  ElectionDetails { title: "Spring Election", jurisdiction: "Alder County", date: day(date) }
}

// One election, as the chief clerk works on it.
pub data Office { chief: TestClient, id: Text }

pub fn empty_office() -> Office {
  client = chief()
  Office { id: client.send(Server.elections.add(election_on("2027-03-09"))), chief: client }
}

pub fn Office.election(self) -> ShownElection {
  copy @chief.send(Server.elections.desk(@id)).election
}

pub fn precinct_numbered(number: Str) -> PrecinctDetails {
  PrecinctDetails { number, name: "Area {number}" }
}

pub fn Office.add_precinct(self, number: Str) -> Text {
  @chief.send(Server.precincts.add(@id, precinct_numbered(number)))
}

pub fn Office.add_district(self, name: Str, precincts: List<Text>) -> Text {
  @chief.send(Server.districts.add(@id, DistrictDetails { name, precincts }))
}

pub fn Office.districts(self) -> List<ShownDistrict> { @chief.send(Server.districts.list(@id)) }

pub fn Office.add_contest(self, title: Str, district_id: Text? = none, names: [Str] = []) -> Text {
  id = @chief.send(Server.contests.add(@id, ContestDetails { title, district_id }))
  for name in names { @add_candidate(id, name) }
  id
}

pub fn Office.add_candidate(self, contest_id: Str, name: Str) {
  _ = @chief.send(Server.candidates.add(@id, contest_id, CandidateDetails { name }))
}

pub fn Office.contest(self, id: Str) -> ShownContest { @chief.send(Server.contests.one(@id, id)) }

pub fn Office.contests(self) -> List<ShownContest> { @chief.send(Server.contests.list(@id)) }
