// Bringing the ballots up to date. A mutation calls this after any edit that could change one,
// and is refused if it would change one that's printed.
import server/backend { Tx }
import ./access
import ./locks
import ./plans { Plan }
import ./records { Contest }
import ./rotation
import ./rotation { Orders, Rotation }
import ./state { State, differs_only_under }

pub fn ballots(edit db: State, tx: Tx, election_id: Str) {
  claim identical(db, State { ..old db, rotations: db.rotations })
  claim differs_only_under(db.rotations, (old db).rotations, election_id)

  plan = access.plan_to_change(db, tx, election_id, :enter)
  locks.check_printed_ballots(plan)
  for contest in plan.contests {
    if new_rotation(plan, contest) is some(rotated) {
      db.rotations.put((election_id, contest.id), rotated)
    }
  }
}

// This is none if the contest's rivals and precincts are as they were, so that a ballot which
// someone has proofread isn't shuffled by an edit that has nothing to do with it.
fn new_rotation(plan: Plan, contest: Contest) -> Rotation? {
  spec running =
    contest.candidates.filter(it => not plan.withdrawals.has((contest.id, it.id))).map(it => it.id)

  // Until one of this contest's ballots is printed, no two people who are running are more than one
  // top position apart, whatever other ballots are printed.
  claim if result is some(rotated) and not plan.is_in_print(contest) {
    every a in contest.candidates {
      every b in contest.candidates {
        plan.withdrawals.has((contest.id, a.id))
          or plan.withdrawals.has((contest.id, b.id))
          or rotation.tops(rotated.orders, a.id) <= rotation.tops(rotated.orders, b.id) + 1
      }
    }
  }

  // After that, someone who is further ahead got all of their top positions from ballots that kept
  // their order.
  claim if result is some(rotated) {
    every a in running {
      every b in running {
        rotation.tops(rotated.orders, a) == rotation.tops(kept_orders(plan, contest), a)
          or rotation.tops(rotated.orders, a) <= rotation.tops(rotated.orders, b) + 1
      }
    }
  }

  // A printed ballot keeps its order. Each other precinct gets one if the contest covers it. That's
  // the one that it had for these same rivals, or else it has everyone who is running, once.
  claim if result is some(rotated) {
    every id: Text {
      if printed_order(plan, contest, id) is some(order) {
        rotated.orders.get(id) == order
      } else if plan.covers(contest.details.district_id, id)
          and any it in plan.precincts { it.id == id } {
        rotated.orders.get(id) is some(order)
          and (staying_order(plan, contest, id) == order or is_permutation(order, running))
      } else {
        not rotated.orders.has(id)
      }
    }
  }

  // No ballot is reordered for another precinct's sake, unless those that stay are uneven and none
  // of them is printed.
  claim if result is some(rotated)
      and (plan.is_in_print(contest) or rotation.is_even(kept_orders(plan, contest), running)) {
    every id, order in kept_orders(plan, contest) { rotated.orders.get(id) == order }
  }

  // So when precincts only join a contest that's even or in print, every draft keeps its order.
  claim if result is some(rotated)
      and plan.rotations.get(contest.id) is some(saved)
      and saved.rivals == running
      and (plan.is_in_print(contest) or rotation.is_even(saved.orders, running))
      and every id, _ in saved.orders {
        plan.covers(contest.details.district_id, id) and any it in plan.precincts { it.id == id }
      } {
    every id, order in saved.orders {
      printed_order(plan, contest, id) is not none or rotated.orders.get(id) == order
    }
  }

  // A rotation is only kept if it's for the same rivals, and leaves out none of the precincts.
  claim if result is some(rotated) {
    rotated.rivals == running
  } else {
    plan.rotations.get(contest.id) is some(saved)
      and saved.rivals == running
      and every it in plan.precincts {
        if plan.covers(contest.details.district_id, it.id) { saved.orders.has(it.id) }
      }
  }

  rivals = plan.running_in(contest).map(candidate => candidate.id)
  precincts = plan.covered_by(contest)
  if plan.rotations.get(contest.id) is some(saved) and saved.is_for(rivals, precincts) {
    return none
  }

  kept = kept_orders(plan, contest)
  proof rotation.equal_orders_have_equal_tops(
    kept,
    plan.rotations.get(contest.id)?.orders else kept,
  )
  var orders = rotation.rotate(rivals, precincts, kept)

  // A precinct may have taken someone's turn away with it. Before printing, an even share matters
  // more than keeping every proof.
  if not plan.is_in_print(contest) { orders = rotation.even_out(rivals, precincts, orders) }
  Rotation { orders, rivals }
}

// The printed orders, and unless the rivals have changed, those of the other precincts that stay.
fn kept_orders(plan: Plan, contest: Contest) -> Orders {
  claim every id: Text {
    if printed_order(plan, contest, id) is some(order) {
      result.get(id) == order
    } else {
      result.get(id) == staying_order(plan, contest, id)
    }
  }

  var orders = printed_orders(plan, contest)
  saved = plan.rotations.get(contest.id) else return orders
  if saved.rivals != plan.running_in(contest).map(candidate => candidate.id) { return orders }
  precincts = plan.covered_by(contest)
  for at, id in precincts {
    invariant every it: Text {
      if printed_order(plan, contest, it) is some(order) {
        orders.get(it) == order
      } else if precincts[..at].has(it) {
        orders.get(it) == saved.orders.get(it)
      } else {
        not orders.has(it)
      }
    }

    if not orders.has(id) and saved.orders.get(id) is some(order) { orders[id] = order }
  }

  orders
}

fn printed_orders(plan: Plan, contest: Contest) -> Orders {
  claim every id: Text { result.get(id) == printed_order(plan, contest, id) }
  claim (result.size > 0) == plan.is_in_print(contest)

  var orders = Map<Text, List<Int>>()
  for precinct_id, printed in plan.printed {
    section = printed.ballot.section_for(contest) else continue
    orders[precinct_id] = section.candidates.map(candidate => candidate.id)
  }

  orders
}

// This is none unless the precinct's ballot is printed, and has the contest.
spec fn printed_order(plan: Plan, contest: Contest, precinct_id: Text) -> [Int]? {
  printed = try plan.printed.get(precinct_id)
  section = try printed.ballot.sections.first_where(it => it.contest_id == contest.id)
  section.candidates.map(it => it.id)
}

// This is none unless the precinct was in the contest and still is, and the same people are running
// in the same starting order.
spec fn staying_order(plan: Plan, contest: Contest, precinct_id: Text) -> [Int]? {
  saved = try plan.rotations.get(contest.id)
  running = contest.candidates.filter(it => not plan.withdrawals.has((contest.id, it.id)))
  if saved.rivals != running.map(it => it.id)
      or not plan.covers(contest.details.district_id, precinct_id)
      or every it in plan.precincts { it.id != precinct_id } {
    return none
  }

  try saved.orders.get(precinct_id)
}
