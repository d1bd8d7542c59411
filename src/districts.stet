// Entering districts, which are groups of precincts. They may overlap in any way.
import calls { Edit, Seen }
import server/backend { Tx, User }
import ./access
import ./history
import ./plans { Plan }
import ./rebuild
import ./records { District, Name }
import ./state { State }

pub data DistrictDetails { name: Name, precincts: List<Text> = [] }
pub data ShownDistrict { key id: Text, details: DistrictDetails }

fn shown(district: District) -> ShownDistrict {
  details = DistrictDetails { name: district.name, precincts: district.precincts.keys() }
  ShownDistrict { id: district.id, details }
}

export query list(user: User, db: State, election_id: Text) -> List<ShownDistrict> {
  plan = access.plan(db, user, election_id)
  plan.districts.map(district => shown(district))
}

export mutation add(
  edit db: State,
  edit tx: Tx,
  election_id: Text,
  details: DistrictDetails,
) -> Text {
  plan = access.plan_to_change(db, tx, election_id, :enter)
  district = checked(plan, tx.new_id(), details)
  db.districts.insert((election_id, district.id), district)
  history.record(edit db, edit tx, election_id, "added {describe(plan, district)}")
  district.id
}

export mutation update(
  edit db: State,
  edit tx: Tx,
  election_id: Text,
  id: Text,
  change: Edit<DistrictDetails>,
) -> DistrictDetails {
  plan = access.plan_to_change(db, tx, election_id, :enter)
  saved = plan.district(id)
  district = checked(plan, id, change.over(shown(saved).details))
  if district == saved { return shown(saved).details }
  db.districts.put((election_id, id), district)
  rebuild.ballots(edit db, tx, election_id)
  history.record(edit db, edit tx, election_id, "edited {describe(plan, district)}")
  shown(district).details
}

export mutation delete(edit db: State, edit tx: Tx, election_id: Text, seen: Seen<ShownDistrict>) {
  plan = access.plan_to_change(db, tx, election_id, :enter)
  district = plan.district(seen.value.id)
  seen.check_unchanged(shown(district))
  if plan.contests.first_where(it => it.details.district_id == district.id) is some(contest) {
    fail calls.invalid(
      "{district.name} votes for {contest.details.title}. Move or delete that contest first."
    )
  }

  if plan.measures.first_where(it => it.details.district_id == district.id) is some(measure) {
    fail calls.invalid(
      "{district.name} votes on {measure.details.label}. Move or delete that measure first."
    )
  }

  db.districts.remove((election_id, district.id))
  history.record(edit db, edit tx, election_id, "deleted {district.name}")
}

// Someone may have deleted a precinct while the form was open, so ids that aren't known are
// dropped.
fn checked(plan: Plan, id: Str, details: DistrictDetails) -> District {
  if plan.district_named(details.name) is some(other) and other.id != id {
    fail calls.invalid("There's already a district with that name.", field: "name")
  }

  chosen = Set.of(details.precincts)
  precincts = plan.precincts.map(precinct => copy precinct.id).filter(it => chosen.has(it))
  District { id, name: details.name, precincts: Set.of(precincts) }
}

fn describe(plan: Plan, district: District) -> Text {
  inside = plan.precincts.filter(precinct => district.precincts.has(precinct.id))
  numbers = inside.map(precinct => copy precinct.details.number).join(", ")
  "{district.name} ({if inside.is_empty() { "no precincts" } else { numbers }})"
}
