// Working out a precinct's ballot.
import codec
import json { Json }
import sha256
import ./plans { Plan }
import ./records { Candidate, Choices, Contest, ElectionDetails, Measure, Precinct }

pub data Section {
  key contest_id: Text,
  title: Text,
  area: Text,
  seats: Int,
  candidates: List<Candidate>,
}

pub data ListedMeasure {
  key id: Text,
  label: Text,
  title: Text,
  area: Text,
  question: Text,
  choices: Choices,
}

// Everything that goes on the paper. The polling place doesn't, so it can move after printing.
pub data Ballot {
  election: ElectionDetails,
  precinct_number: Text,
  precinct_name: Text,
  sections: List<Section>,
  measures: List<ListedMeasure> = [],
}

pub Ballot is Json

pub data PrintedBallot { at: Moment, ballot: Ballot }

// The ballot that everyone is shown.
pub fn current(plan: Plan, precinct: Precinct) -> Ballot {
  // A printed ballot is shown as it was printed, whatever the rest of the plan says.
  claim if plan.printed.get(precinct.id) is some(printed) { result == printed.ballot }
  claim if not plan.printed.has(precinct.id) { result == build(plan, precinct) }

  if plan.printed.get(precinct.id) is some(printed) {
    printed.ballot
  } else {
    build(plan, precinct)
  }
}

pub fn build(plan: Plan, precinct: Precinct) -> Ballot {
  claim is_drawn_from(result, plan, precinct)

  contests = plan.contests.filter(contest => plan.covers(contest.details.district_id, precinct.id))
  Ballot {
    election: plan.election.details,
    precinct_number: precinct.details.number,
    precinct_name: precinct.details.name,
    sections: contests.map(contest => section(plan, contest, precinct)),
    measures: plan.measures_on(precinct.id).map(measure => listing(plan, measure)),
  }
}

// Whether all that's on a ballot is what the plan has for this precinct. So it has every contest
// that covers the precinct and no other, in the election's order.
pub spec fn is_drawn_from(paper: Ballot, plan: Plan, precinct: Precinct) -> Bool {
  contests = plan.contests.filter(it => plan.covers(it.details.district_id, precinct.id))
  paper.election == plan.election.details
    and paper.precinct_number == precinct.details.number
    and paper.precinct_name == precinct.details.name
    and paper.sections.size == contests.size
    and every at, contest in contests { paper.sections[at].shows(plan, contest, precinct.id) }
    and has_its_measures(paper, plan, precinct.id)
}

// It has each measure that covers the precinct and no other, in the election's order. A withdrawn
// one is only there if the precinct's ballot was printed with it.
pub spec fn has_its_measures(paper: Ballot, plan: Plan, precinct_id: Text) -> Bool {
  measures = plan.measures.filter(it => is_due(it, plan, precinct_id))
  paper.measures.size == measures.size
    and every at, measure in measures { paper.measures[at].shows(plan, measure) }
}

pub spec fn is_due(measure: Measure, plan: Plan, precinct_id: Text) -> Bool {
  plan.covers(measure.details.district_id, precinct_id)
    and if plan.measure_withdrawals.has(measure.id) {
      plan.printed.get(precinct_id) is some(printed)
        and any it in printed.ballot.measures { it.id == measure.id }
    }
}

// It has the measure's own words, and its choices in the order that they were entered.
pub spec fn ListedMeasure.shows(self, plan: Plan, measure: Measure) -> Bool {
  @id == measure.id
    and @label == measure.details.label
    and @title == measure.details.title
    and @area == plan.area_name(measure.details.district_id)
    and @question == measure.details.question
    and @choices == measure.details.choices
}

// It has the contest's own candidates, in the order that the rotation gives this precinct.
pub spec fn Section.shows(self, plan: Plan, contest: Contest, precinct_id: Text) -> Bool {
  @contest_id == contest.id
    and @title == contest.details.title
    and @area == plan.area_name(contest.details.district_id)
    and @seats == contest.details.seats
    and plan.rotations.get(contest.id) is some(saved)
    and saved.orders.get(precinct_id) == @candidates.map(it => it.id)
    and every listed in @candidates { contest.candidates.has(listed) }
}

fn section(plan: Plan, contest: Contest, precinct: Precinct) -> Section {
  Section {
    contest_id: contest.id,
    title: contest.details.title,
    area: plan.area_name(contest.details.district_id),
    seats: contest.details.seats,
    candidates: plan.order_in(contest, precinct.id),
  }
}

// Nothing here depends on the precinct, so a measure reads the same on every ballot.
fn listing(plan: Plan, measure: Measure) -> ListedMeasure {
  ListedMeasure {
    id: measure.id,
    label: measure.details.label,
    title: measure.details.title,
    area: plan.area_name(measure.details.district_id),
    question: measure.details.question,
    choices: measure.details.choices,
  }
}

pub fn Ballot.section_for(self, contest: Contest) -> read Section? {
  from self

  @sections.first_where(section => section.contest_id == contest.id)
}

pub spec fn Ballot.times_listed(self, contest_id: Text, candidate_id: Int) -> Int {
  @sections.sum(section => if section.contest_id == contest_id {
    section.candidates.count(it => it.id == candidate_id)
  } else {
    0
  })
}

// This changes if anything on the ballot does, so it tells one proof from another.
pub fn Ballot.fingerprint(self) -> Text {
  var text = json.encode(self)

  // Paper proofs are out from before ballots had this field, and their codes have to stand.
  if text.strip_suffix(`,"measures":[]}`) is some(rest) { text = rest + `}` }
  codec.hex(sha256.sha256(text))
}
