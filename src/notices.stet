// The notices that go with a ballot, one for each name or measure on it that's withdrawn.
import ./ballot { Ballot, ListedMeasure, Section }
import ./plans { Plan }
import ./records { Candidate, Withdrawal }

// How many notices a ballot has, of both kinds.
pub fn count_for(plan: Plan, paper: Ballot) -> Int {
  for_candidates(plan, paper).size + for_measures(plan, paper).size
}

// ## Candidates

pub data CandidateNotice {
  contest_id: Text,
  candidate_id: Int,
  name: Text,
  contest: Text,
  area: Text,
  at: Moment,
  note: Text,
}

pub fn for_candidates(plan: Plan, paper: Ballot) -> List<CandidateNotice> {
  // No voter is left unaware that someone on their ballot has withdrawn.
  claim every section in paper.sections {
    every candidate in section.candidates {
      if plan.withdrawals.has((section.contest_id, candidate.id)) {
        any notice in result {
          notice.contest_id == section.contest_id
            and notice.candidate_id == candidate.id
            and notice.name == candidate.details.name
        }
      }
    }
  }

  // Nor is anyone told of someone who is still running or isn't on their ballot, told twice, or
  // given the wrong note.
  claim are_right_for_candidates(result, plan.withdrawals, paper)

  var notices = List<CandidateNotice>()
  for section in paper.sections { notices.append(for_section(plan, section)) }
  notices
}

fn for_section(plan: Plan, section: Section) -> List<CandidateNotice> {
  claim every (contest_id, id), _ in plan.withdrawals {
    result.count(it => it.contest_id == contest_id and it.candidate_id == id)
      == if section.contest_id == contest_id {
        section.candidates.count(it => it.id == id)
      } else {
        0
      }
  }

  section.candidates.filter_map(it => notice_of_candidate(plan, section, it))
}

// Whether these are just the notices that a ballot needs about its candidates.
pub spec fn are_right_for_candidates(
  notices: [CandidateNotice],
  withdrawals: Map<(Text, Int), Withdrawal>,
  paper: Ballot,
) -> Bool {
  // Each is about a name on this ballot, and has the time and the note of that person's withdrawal.
  are_true = every notice in notices {
    withdrawals.get((notice.contest_id, notice.candidate_id)) is some(withdrawal)
      and notice.at == withdrawal.at
      and notice.note == withdrawal.note
      and any section in paper.sections {
        section.contest_id == notice.contest_id
          and section.title == notice.contest
          and section.area == notice.area
          and any it in section.candidates {
            it.id == notice.candidate_id and it.details.name == notice.name
          }
      }
  }

  // Someone who has withdrawn gets as many as the times that they're listed.
  are_all_there = every (contest_id, id), _ in withdrawals {
    notices.count(it => it.contest_id == contest_id and it.candidate_id == id)
      == paper.times_listed(contest_id, id)
  }

  are_true and are_all_there
}

fn notice_of_candidate(plan: Plan, section: Section, candidate: Candidate) -> CandidateNotice? {
  withdrawal = try plan.withdrawals.get((section.contest_id, candidate.id))
  CandidateNotice {
    contest_id: section.contest_id,
    candidate_id: candidate.id,
    name: candidate.details.name,
    contest: section.title,
    area: section.area,
    at: withdrawal.at,
    note: withdrawal.note,
  }
}

// ## Measures

pub data MeasureNotice { key measure_id: Text, label: Text, title: Text, at: Moment, note: Text }

pub fn for_measures(plan: Plan, paper: Ballot) -> List<MeasureNotice> {
  claim are_right_for_measures(result, plan.measure_withdrawals, paper)

  paper.measures.filter_map(it => notice_of_measure(plan, it))
}

// Whether there's one for each withdrawn measure on the ballot, in its order, and no other.
pub spec fn are_right_for_measures(
  notices: [MeasureNotice],
  withdrawals: Map<Text, Withdrawal>,
  paper: Ballot,
) -> Bool {
  withdrawn = paper.measures.filter(it => withdrawals.has(it.id))
  notices.size == withdrawn.size and every at, measure in withdrawn {
    notices[at].measure_id == measure.id
      and notices[at].label == measure.label
      and notices[at].title == measure.title
      and withdrawals.get(measure.id) is some(withdrawal)
      and notices[at].at == withdrawal.at
      and notices[at].note == withdrawal.note
  }
}

fn notice_of_measure(plan: Plan, measure: ListedMeasure) -> MeasureNotice? {
  withdrawal = try plan.measure_withdrawals.get(measure.id)
  MeasureNotice {
    measure_id: measure.id,
    label: measure.label,
    title: measure.title,
    at: withdrawal.at,
    note: withdrawal.note,
  }
}
