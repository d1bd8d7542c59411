// How a contest's top positions are shared, and the order that each precinct gets.
import server/backend { User }
import ./access
import ./plans { Plan }
import ./records { Contest }
import ./rotation
import ./state { State }

pub data Share { key id: Int, name: Text, tops: Int, is_withdrawn: Bool }
pub data PrecinctOrder { key id: Text, number: Text, names: List<Text>, is_printed: Bool }
pub data Fairness { shares: List<Share>, orders: List<PrecinctOrder> }

export query of_contest(user: User, db: State, election_id: Text, id: Text) -> Fairness {
  plan = access.plan(db, user, election_id)
  contest = plan.contest(id)
  Fairness { shares: shares_in(plan, contest), orders: orders_in(plan, contest) }
}

// Those who are running come first, and then any withdrawn name that's first on a printed ballot.
fn shares_in(plan: Plan, contest: Contest) -> List<Share> {
  counts = rotation.top_counts(plan.rotation_of(contest).orders)
  shares = contest.candidates.map(it => Share {
    id: it.id,
    name: it.details.name,
    tops: counts.get(it.id) else 0,
    is_withdrawn: plan.has_withdrawn(contest, it),
  })

  shares.filter(it => not it.is_withdrawn) + shares.filter(it => it.is_withdrawn and it.tops > 0)
}

fn orders_in(plan: Plan, contest: Contest) -> List<PrecinctOrder> {
  plan.precincts
    .filter(precinct => plan.covers(contest.details.district_id, precinct.id))
    .map(precinct => PrecinctOrder {
      id: precinct.id,
      number: precinct.details.number,
      names: plan.order_in(contest, precinct.id).map(candidate => copy candidate.details.name),
      is_printed: plan.printed.has(precinct.id),
    })
}
