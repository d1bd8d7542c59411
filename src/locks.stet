// Refusing the edits that a printed ballot or a withdrawal stands in the way of, in words that say
// which and why.
import calls
import ./ballot { Ballot }
import ./plans { Plan }
import ./records { Candidate, Contest, Measure }

// `plan` is as an edit would leave it.
pub fn check_printed_ballots(plan: Plan) {
  for precinct_id, printed in plan.printed {
    if difference(plan, precinct_id, printed.ballot) is some(part) {
      number = printed.ballot.precinct_number
      fail calls.invalid(
        "The ballot for precinct {number} is already printed, so {part} can't change."
      )
    }
  }
}

fn difference(plan: Plan, precinct_id: Str, paper: Ballot) -> Str? {
  precinct = plan.precincts.first_where(it => it.id == precinct_id) else return "its precinct"
  if precinct.details.number != paper.precinct_number
      or precinct.details.name != paper.precinct_name {
    return "its precinct's number and neighborhood"
  }

  contests = plan.contests.filter(contest => plan.covers(contest.details.district_id, precinct_id))
  if contests.map(it => copy it.id) != paper.sections.map(it => copy it.contest_id) {
    return "its contests and their order"
  }

  measures = plan.measures_on(precinct_id)
  if measures.map(it => copy it.id) != paper.measures.map(it => copy it.id) {
    return "its measures and their order"
  }

  areas = contests.map(it => plan.area_name(it.details.district_id))
    + measures.map(it => plan.area_name(it.details.district_id))
  if areas != paper.sections.map(it => copy it.area) + paper.measures.map(it => copy it.area) {
    return "the names of its districts"
  }

  none
}

pub fn check_contest(plan: Plan, contest: Contest) {
  if plan.is_in_print(contest) {
    fail calls.invalid("{contest.details.title} is on a printed ballot, so it can't be changed.")
  }
}

// Otherwise a clerk could erase a withdrawal, or turn it into someone else's.
pub fn check_running(plan: Plan, contest: Contest, candidate: Candidate) {
  if plan.has_withdrawn(contest, candidate) {
    fail calls.invalid(
      "{candidate.details.name} has withdrawn. A chief clerk has to undo that first."
    )
  }
}

pub fn check_candidate_can_return(plan: Plan, contest: Contest, candidate: Candidate) {
  if printed_without(plan, contest, candidate) is some(number) {
    name = candidate.details.name
    fail calls.invalid(
      "The ballot for precinct {number} was printed without {name}, so they can't return."
    )
  }
}

// Returns the number of a precinct whose printed ballot has the contest, but not the candidate.
pub fn printed_without(plan: Plan, contest: Contest, candidate: Candidate) -> Text? {
  for _, printed in plan.printed {
    section = printed.ballot.section_for(contest) else continue
    if not section.candidates.any(it => it.id == candidate.id) {
      return printed.ballot.precinct_number
    }
  }

  none
}

pub fn check_measure(plan: Plan, measure: Measure) {
  label = measure.details.label
  if plan.first_printed_with(measure) is some(number) {
    fail calls.invalid(
      "{label} is on the printed ballot for precinct {number}, so it can't be changed."
    )
  }

  if plan.measure_withdrawals.has(measure.id) {
    fail calls.invalid("{label} is withdrawn. A chief clerk has to undo that first.")
  }
}

pub fn check_measure_can_return(plan: Plan, measure: Measure) {
  for precinct in plan.precincts {
    if plan.printed.has(precinct.id)
        and plan.covers(measure.details.district_id, precinct.id)
        and not plan.was_printed_with(measure, precinct.id) {
      (number, label) = (precinct.details.number, measure.details.label)
      fail calls.invalid(
        "The ballot for precinct {number} was printed without {label}, so it can't return."
      )
    }
  }
}
