// What's true of the ballots that people read, in any election that passes the audit.
part of audit

// Printed or not, a ballot has just its precinct's contests and measures, as they're entered now.
pub proof fn has_its_contests_and_measures(plan: Plan, precinct: Precinct, paper: Ballot) {
  require fault_in(plan) is none, plan.precincts.has(precinct)
  require paper == ballot.current(plan, precinct)

  claim ballot.is_drawn_from(paper, plan, precinct)
}

// Everyone who is running is on each of their contest's ballots, once. Someone who has withdrawn is
// never on a draft, and never on a printed ballot twice.
pub proof fn lists_everyone_once(
  plan: Plan,
  contest: Contest,
  precinct: Precinct,
  section: Section,
  candidate: Candidate,
) {
  require fault_in(plan) is none, plan.precincts.has(precinct), plan.contests.has(contest)
  require section.shows(plan, contest, precinct.id), contest.candidates.has(candidate)

  spec times = section.candidates.count(it => it.id == candidate.id)
  claim if not plan.withdrawals.has((contest.id, candidate.id)) {
    times == 1 and section.candidates.has(candidate)
  } else {
    times <= if plan.printed.has(precinct.id) { 1 } else { 0 }
  }

  proof counts_by_id(section.candidates, candidate.id)
  proof only_one_has_its_id(contest.candidates, candidate)
}

// Until one of a contest's ballots is printed, nobody is first on two more of them than a rival is.
pub proof fn shares_the_top(
  plan: Plan,
  papers: [Ballot],
  contest: Contest,
  a: Candidate,
  b: Candidate,
) {
  require fault_in(plan) is none, plan.contests.has(contest)
  require papers.size == plan.precincts.size
  require every at, precinct in plan.precincts {
    ballot.current(plan, precinct) returns _ and papers[at] == ballot.current(plan, precinct)
  }

  require every it in plan.precincts {
    not (plan.covers(contest.details.district_id, it.id) and plan.printed.has(it.id))
  }

  require every it in [a, b] {
    contest.candidates.has(it) and not plan.withdrawals.has((contest.id, it.id))
  }

  claim papers.count(it => is_first(it, contest, a))
    <= papers.count(it => is_first(it, contest, b)) + 1

  // Each one's first places on paper are those that the audit counted in the saved orders.
  proof counts_first_places(plan, papers, contest, a)
  proof counts_first_places(plan, papers, contest, b)
  prove running_ids(plan, contest).has(a.id) and running_ids(plan, contest).has(b.id)
}

spec fn is_first(paper: Ballot, contest: Contest, candidate: Candidate) -> Bool {
  any section in paper.sections {
    section.contest_id == contest.id and section.candidates.first()?.id == candidate.id
  }
}

// No voter is asked a question twice, denied one of their own, or asked another area's. A withdrawn
// one is never on a draft.
pub proof fn asks_each_question_once(
  plan: Plan,
  precinct: Precinct,
  paper: Ballot,
  measure: Measure,
) {
  require fault_in(plan) is none, plan.precincts.has(precinct), plan.measures.has(measure)
  require paper == ballot.current(plan, precinct)

  spec times = paper.measures.count(it => it.id == measure.id)
  claim if not plan.covers(measure.details.district_id, precinct.id) {
    times == 0
  } else if not plan.measure_withdrawals.has(measure.id) {
    times == 1
  } else {
    times <= if plan.printed.has(precinct.id) { 1 } else { 0 }
  }

  lists_what_is_due(plan, precinct.id, paper, measure)
}

// No two voters read a measure differently, whichever of their ballots are printed.
pub proof fn reads_the_same_everywhere(
  plan: Plan,
  here: Precinct,
  there: Precinct,
  mine: ListedMeasure,
  yours: ListedMeasure,
) {
  require fault_in(plan) is none, plan.precincts.has(here), plan.precincts.has(there)
  require ballot.current(plan, here).measures.has(mine)
  require ballot.current(plan, there).measures.has(yours)

  claim if mine.id == yours.id { mine == yours }

  has_its_contests_and_measures(plan, here, ballot.current(plan, here))
  has_its_contests_and_measures(plan, there, ballot.current(plan, there))
}

// ## Lemmas

proof fn counts_by_id(candidates: [Candidate], id: Int) {
  claim candidates.map(it => it.id).count_of(id) == candidates.count(it => it.id == id)
}

proof fn only_one_has_its_id(candidates: [Candidate], candidate: Candidate) {
  require candidates.has(candidate), candidates.count(it => it.id == candidate.id) == 1

  claim every it in candidates {
    if it.id == candidate.id { it == candidate }
  }
}

proof fn counts_first_places(plan: Plan, papers: [Ballot], contest: Contest, candidate: Candidate) {
  require fault_in(plan) is none, plan.contests.has(contest), papers.size == plan.precincts.size
  require every at, precinct in plan.precincts {
    ballot.current(plan, precinct) returns _ and papers[at] == ballot.current(plan, precinct)
  }

  claim plan.rotations.get(contest.id) is some(rotated)
    and papers.count(it => is_first(it, contest, candidate))
      == plan.precincts.count(it => rotated.orders.get(it.id)?.first() == candidate.id)

  if plan.rotations.get(contest.id) is some(rotated) {
    prove every at, precinct in plan.precincts {
      is_first(papers[at], contest, candidate)
        == (rotated.orders.get(precinct.id)?.first() == candidate.id)
    } by {
      first_is_from_the_order(plan, precinct, papers[at], contest, candidate)
    }
  }
}

proof fn first_is_from_the_order(
  plan: Plan,
  precinct: Precinct,
  paper: Ballot,
  contest: Contest,
  candidate: Candidate,
) {
  require ballot.is_drawn_from(paper, plan, precinct), plan.contests.has(contest)
  require plan.rotations.get(contest.id) is some(rotated)
    and rotated.orders.has(precinct.id) == plan.covers(contest.details.district_id, precinct.id)

  claim is_first(paper, contest, candidate)
    == (plan.rotations.get(contest.id)?.orders.get(precinct.id)?.first() == candidate.id)
}

proof fn lists_what_is_due(plan: Plan, precinct_id: Text, paper: Ballot, measure: Measure) {
  require ballot.has_its_measures(paper, plan, precinct_id)
  require plan.measures.has(measure), plan.measures.count(it => it.id == measure.id) == 1

  claim paper.measures.count(it => it.id == measure.id)
    == if ballot.is_due(measure, plan, precinct_id) { 1 } else { 0 }

  spec due = plan.measures.filter(it => ballot.is_due(it, plan, precinct_id))
  prove paper.measures.count(it => it.id == measure.id) == due.count(it => it.id == measure.id)
}
