// The notices that go with a ballot, one for each name on it that has withdrawn.
import ./ballot { Ballot, Section }
import ./plans { Plan }
import ./records { Candidate }

pub data Notice {
  contest_id: Text,
  candidate_id: Int,
  name: Text,
  contest: Text,
  area: Text,
  at: Moment,
  note: Text,
}

pub fn for_ballot(plan: Plan, paper: Ballot) -> List<Notice> {
  // No voter is left unaware that someone on their ballot has withdrawn.
  claim every section in paper.sections {
    every candidate in section.candidates {
      if plan.withdrawals.has((section.contest_id, candidate.id)) {
        any notice in result {
          notice.contest_id == section.contest_id
            and notice.candidate_id == candidate.id
            and notice.name == candidate.details.name
        }
      }
    }
  }

  // No voter is told that someone has withdrawn who is still running.
  claim every notice in result {
    plan.withdrawals.has((notice.contest_id, notice.candidate_id))
  }

  paper.sections.flat_map(
    section => section.candidates.filter_map(it => notice_of(plan, section, it))
  )
}

fn notice_of(plan: Plan, section: Section, candidate: Candidate) -> Notice? {
  withdrawal = try plan.withdrawals.get((section.contest_id, candidate.id))
  Notice {
    contest_id: section.contest_id,
    candidate_id: candidate.id,
    name: candidate.details.name,
    contest: section.title,
    area: section.area,
    at: withdrawal.at,
    note: withdrawal.note,
  }
}
