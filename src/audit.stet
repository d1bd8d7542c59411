// A second look at an election's ballots, which `State.invariants` takes before anything is saved.
// It doesn't share the code that rotates names or picks a contest's precincts, so that one slip
// can't get past both.
import ./ballot
import ./ballot { Ballot, ListedMeasure, Section }
import ./plans { Plan }
import ./records { Candidate, Contest, Measure, Precinct }
import ./rotation { Orders }

part audit/meaning

pub type Fault = wrong_contests | wrong_names | unfair | wrong_measures | printed_differs

// Each test relies on those before it. audit/meaning.stet proves what passing them means.
pub fn fault_in(plan: Plan) -> Fault? {
  claim if result is none {
    printed_ballots_agree(plan)
      and measures_are_sound(plan)
      and every contest in plan.contests { passes(plan, contest) }
  }

  for contest in plan.contests {
    rotated = plan.rotations.get(contest.id) else return :wrong_contests
    if not has_its_precincts(plan, contest, rotated.orders) { return :wrong_contests }
    if not has_its_names(plan, contest, rotated.orders) { return :wrong_names }
    if not is_fair(plan, contest, rotated.orders) { return :unfair }
  }

  if not measures_are_sound(plan) { return :wrong_measures }
  if printed_ballots_agree(plan) { none } else { :printed_differs }
}

spec fn passes(plan: Plan, contest: Contest) -> Bool {
  plan.rotations.get(contest.id) is some(rotated)
    and has_its_precincts(plan, contest, rotated.orders)
    and has_its_names(plan, contest, rotated.orders)
    and is_fair(plan, contest, rotated.orders)
}

fn has_its_precincts(plan: Plan, contest: Contest, orders: Orders) -> Bool {
  claim if result {
    every it in plan.precincts {
      orders.has(it.id) == plan.covers(contest.details.district_id, it.id)
    }
  }

  // An order for a precinct that's gone would be counted as someone's turn at the top.
  if plan.precincts.count(it => orders.has(it.id)) != orders.size { return false }
  id = contest.details.district_id else return plan.precincts.all(it => orders.has(it.id))
  if plan.districts.count(it => it.id == id) != 1 { return false }
  plan.districts.all(district => {
    district.id != id
      or (district.precincts.size == orders.size
        and plan.precincts.all(it => orders.has(it.id) == district.precincts.has(it.id)))
  })
}

// Everyone who is running is listed once. Only a printed ballot may list someone who has withdrawn.
fn has_its_names(plan: Plan, contest: Contest, orders: Orders) -> Bool {
  claim if result {
    every it in contest.candidates {
      contest.candidates.map(other => other.id).count_of(it.id) == 1
    }
  }

  claim if result {
    every precinct_id, order in orders {
      every it in contest.candidates {
        if not plan.withdrawals.has((contest.id, it.id)) {
          order.count_of(it.id) == 1
        } else {
          order.count_of(it.id) <= if plan.printed.has(precinct_id) { 1 } else { 0 }
        }
      }
    }
  }

  (ids, running) = (contest.candidates.map(it => it.id), running_ids(plan, contest))
  withdrawn = ids.filter(id => not running.has(id))
  ids.all(id => times_in(ids, id) == 1) and orders.all((precinct_id, order) => {
    running.all(id => times_in(order, id) == 1)
      and withdrawn.all(id => times_in(order, id) <= Int(plan.printed.has(precinct_id)))
      and order.all(id => ids.has(id))
  })
}

fn times_in(ids: [Int], id: Int) -> Int {
  claim result == ids.count_of(id)

  ids.count(it => it == id)
}

fn is_fair(plan: Plan, contest: Contest, orders: Orders) -> Bool {
  claim if result
      and every it in plan.precincts { not (orders.has(it.id) and plan.printed.has(it.id)) } {
    every a in running_ids(plan, contest) {
      every b in running_ids(plan, contest) {
        plan.precincts.count(it => orders.get(it.id)?.first() == a)
          <= plan.precincts.count(it => orders.get(it.id)?.first() == b) + 1
      }
    }
  }

  if plan.precincts.any(it => plan.printed.has(it.id) and orders.has(it.id)) { return true }
  leaders = plan.precincts.map(it => orders.get(it.id)?.first())
  counts = running_ids(plan, contest).map(id => leaders.count(leader => leader == id))
  prove every at, id in running_ids(plan, contest) {
    counts[at] == plan.precincts.count(it => orders.get(it.id)?.first() == id)
  }

  (counts.max() else 0) - (counts.min() else 0) <= 1
}

fn running_ids(plan: Plan, contest: Contest) -> List<Int> {
  contest.candidates.map(it => it.id).filter(id => not plan.withdrawals.has((contest.id, id)))
}

// No measure is there twice, and none is for a district that's gone.
fn measures_are_sound(plan: Plan) -> Bool {
  plan.measures.all(measure => {
    district_id = measure.details.district_id
    plan.measures.count(it => it.id == measure.id) == 1
      and (district_id is none or plan.districts.count(it => it.id == district_id) == 1)
  })
}

// Each printed ballot is still the one that its precinct would get.
fn printed_ballots_agree(plan: Plan) -> Bool {
  plan.precincts.count(it => plan.printed.has(it.id)) == plan.printed.size
    and plan.precincts.all(precinct => {
      printed = plan.printed.get(precinct.id) else return true
      printed.ballot == ballot.build(plan, precinct)
    })
}
