// A second look at an election's ballots, which `State.invariants` takes before anything is saved.
// It doesn't share the code that rotates names or picks a contest's precincts, so that one slip
// can't get past both.
import ./ballot
import ./plans { Plan }
import ./records { Contest }
import ./rotation { Orders }

pub type Fault = wrong_contests | wrong_names | unfair | printed_differs

// Each test relies on those before it.
pub fn fault_in(plan: Plan) -> Fault? {
  for contest in plan.contests {
    rotated = plan.rotations.get(contest.id) else return :wrong_contests
    if not has_its_precincts(plan, contest, rotated.orders) { return :wrong_contests }
    if not has_its_names(plan, contest, rotated.orders) { return :wrong_names }
    if not is_fair(plan, contest, rotated.orders) { return :unfair }
  }

  if printed_ballots_agree(plan) { none } else { :printed_differs }
}

fn has_its_precincts(plan: Plan, contest: Contest, orders: Orders) -> Bool {
  var inside = Set.of(plan.precincts.map(precinct => copy precinct.id))
  if contest.details.district_id is some(id) {
    district = plan.districts.first_where(it => it.id == id) else return false
    inside = district.precincts
  }

  inside.size == orders.size and orders.all((id, _) => inside.has(id))
}

// Everyone who is running is listed once. Only a printed ballot may list someone who has withdrawn.
fn has_its_names(plan: Plan, contest: Contest, orders: Orders) -> Bool {
  running = running_ids(plan, contest)
  orders.all((precinct_id, order) => {
    running.all(id => order.count(it => it == id) == 1)
      and order.all(id => contest.candidates.any(it => it.id == id))
      and (order.size == running.size or plan.printed.has(precinct_id))
  })
}

fn is_fair(plan: Plan, contest: Contest, orders: Orders) -> Bool {
  if orders.any((precinct_id, _) => plan.printed.has(precinct_id)) { return true }
  counts = running_ids(plan, contest).map(id => orders.count((_, order) => order.first() == id))
  (counts.max() else 0) - (counts.min() else 0) <= 1
}

fn running_ids(plan: Plan, contest: Contest) -> List<Int> {
  contest.candidates.map(it => it.id).filter(id => not plan.withdrawals.has((contest.id, id)))
}

// Each printed ballot is still the one that its precinct would get.
fn printed_ballots_agree(plan: Plan) -> Bool {
  agreeing = plan.precincts.count(precinct => {
    plan.printed.get(precinct.id) is some(printed)
      and printed.ballot == ballot.build(plan, precinct)
  })

  agreeing == plan.printed.size
}
