// Bringing the ballots up to date. A mutation calls this after any edit that could change one,
// and is refused if it would change one that's printed.
import server/backend { Tx }
import ./access
import ./locks
import ./plans { Plan }
import ./records { Contest }
import ./rotation
import ./rotation { Orders, Rotation }
import ./state { State }

pub fn ballots(edit db: State, tx: Tx, election_id: Str) {
  plan = access.plan_to_change(db, tx, election_id, :enter)
  locks.check_printed_ballots(plan)
  for contest in plan.contests {
    if new_rotation(plan, contest) is some(rotated) {
      db.rotations.put((election_id, contest.id), rotated)
    }
  }
}

// This is none if the contest's rivals and precincts are as they were, so that a ballot which
// someone has proofread isn't shuffled by an edit that has nothing to do with it.
fn new_rotation(plan: Plan, contest: Contest) -> Rotation? {
  // Before printing, no two people who are running are ever more than one top position apart.
  claim if result is some(rotated) and plan.printed.size == 0 {
    every a in contest.candidates {
      every b in contest.candidates {
        plan.withdrawals.has((contest.id, a.id))
          or plan.withdrawals.has((contest.id, b.id))
          or rotation.tops(rotated.orders, a.id) <= rotation.tops(rotated.orders, b.id) + 1
      }
    }
  }

  rivals = plan.running_in(contest).map(candidate => candidate.id)
  precincts = plan.covered_by(contest)
  if plan.rotations.get(contest.id) is some(saved) and saved.is_for(rivals, precincts) {
    return none
  }

  Rotation { orders: rotation.rotate(rivals, precincts, printed_orders(plan, contest)), rivals }
}

fn printed_orders(plan: Plan, contest: Contest) -> Orders {
  claim if plan.printed.size == 0 { result.size == 0 }

  var orders = Map<Text, List<Int>>()
  for precinct_id, printed in plan.printed {
    section = printed.ballot.section_for(contest) else continue
    orders[precinct_id] = section.candidates.map(candidate => candidate.id)
  }

  orders
}
