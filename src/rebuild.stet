// Bringing the ballots up to date. A mutation calls this after any edit that could change one,
// and is refused if it would change one that's printed.
import server/backend { Tx }
import ./access
import ./locks
import ./plans { Plan }
import ./records { Contest }
import ./rotation
import ./rotation { Orders, Rotation }
import ./state { State, differs_only_under }

pub fn ballots(edit db: State, tx: Tx, election_id: Str) {
  claim identical(db, State { ..old db, rotations: db.rotations })
  claim differs_only_under(db.rotations, (old db).rotations, election_id)

  plan = access.plan_to_change(db, tx, election_id, :enter)
  locks.check_printed_ballots(plan)
  for contest in plan.contests {
    if new_rotation(plan, contest) is some(rotated) {
      db.rotations.put((election_id, contest.id), rotated)
    }
  }
}

// This is none if the contest's rivals and precincts are as they were, so that a ballot which
// someone has proofread isn't shuffled by an edit that has nothing to do with it.
fn new_rotation(plan: Plan, contest: Contest) -> Rotation? {
  spec running =
    contest.candidates.filter(it => not plan.withdrawals.has((contest.id, it.id))).map(it => it.id)

  // Until one of this contest's ballots is printed, no two people who are running are more than one
  // top position apart, whatever other ballots are printed.
  claim if result is some(rotated) and not plan.is_in_print(contest) {
    every a in contest.candidates {
      every b in contest.candidates {
        plan.withdrawals.has((contest.id, a.id))
          or plan.withdrawals.has((contest.id, b.id))
          or rotation.tops(rotated.orders, a.id) <= rotation.tops(rotated.orders, b.id) + 1
      }
    }
  }

  // After that, someone who is further ahead got all of their top positions from printed ballots.
  claim if result is some(rotated) {
    every a in running {
      every b in running {
        rotation.tops(rotated.orders, a) == rotation.tops(printed_orders(plan, contest), a)
          or rotation.tops(rotated.orders, a) <= rotation.tops(rotated.orders, b) + 1
      }
    }
  }

  // A printed ballot keeps its order. Each other precinct gets one if the contest covers it, and
  // that has everyone who is running, once.
  claim if result is some(rotated) {
    every id: Text {
      if printed_order(plan, contest, id) is some(order) {
        rotated.orders.get(id) == order
      } else if plan.covers(contest, id) and any it in plan.precincts { it.id == id } {
        rotated.orders.get(id) is some(order) and is_permutation(order, running)
      } else {
        not rotated.orders.has(id)
      }
    }
  }

  // A rotation is only kept if it's for the same rivals, and leaves out none of the precincts.
  claim if result is some(rotated) {
    rotated.rivals == running
  } else {
    plan.rotations.get(contest.id) is some(saved)
      and saved.rivals == running
      and every it in plan.precincts {
        if plan.covers(contest, it.id) { saved.orders.has(it.id) }
      }
  }

  rivals = plan.running_in(contest).map(candidate => candidate.id)
  precincts = plan.covered_by(contest)
  var kept = printed_orders(plan, contest)
  if plan.rotations.get(contest.id) is some(saved) and saved.rivals == rivals {
    if saved.is_for(precincts) { return none }
    for id in precincts {
      if not kept.has(id) and saved.orders.get(id) is some(order) { kept[id] = order }
    }
  }

  var orders = rotation.rotate(rivals, precincts, kept)

  // A precinct may have taken someone's turn away with it. Before printing, an even share matters
  // more than keeping every proof.
  if not plan.is_in_print(contest) { orders = rotation.even_out(rivals, precincts, orders) }
  Rotation { orders, rivals }
}

fn printed_orders(plan: Plan, contest: Contest) -> Orders {
  claim every id: Text { result.get(id) == printed_order(plan, contest, id) }
  claim (result.size > 0) == plan.is_in_print(contest)

  var orders = Map<Text, List<Int>>()
  for precinct_id, printed in plan.printed {
    section = printed.ballot.section_for(contest) else continue
    orders[precinct_id] = section.candidates.map(candidate => candidate.id)
  }

  orders
}

// This is none unless the precinct's ballot is printed, and has the contest.
spec fn printed_order(plan: Plan, contest: Contest, precinct_id: Text) -> [Int]? {
  printed = try plan.printed.get(precinct_id)
  section = try printed.ballot.sections.first_where(it => it.contest_id == contest.id)
  section.candidates.map(it => it.id)
}
