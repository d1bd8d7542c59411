// Entering measures, which put a question to the voters, and putting them in order.
import calls { Edit, Seen }
import server/backend { Tx, User }
import ../share/ordering
import ./access
import ./history
import ./locks
import ./names
import ./plans { Plan }
import ./rebuild
import ./records { Measure, MeasureDetails, Note }
import ./state { State, differs_only_under }

pub data MeasureWithdrawal { at: Moment, note: Note }

pub data ShownMeasure {
  key id: Text,
  details: MeasureDetails,
  area: Text,
  precinct_count: Int,
  is_in_print: Bool,
  withdrawal: MeasureWithdrawal?,
}

pub fn shown(plan: Plan, measure: Measure) -> ShownMeasure {
  ShownMeasure {
    id: measure.id,
    details: measure.details,
    area: plan.area_name(measure.details.district_id),
    precinct_count: plan.precincts.count(
      precinct => plan.covers(measure.details.district_id, precinct.id)
    ),
    is_in_print: plan.first_printed_with(measure) is not none,
    withdrawal: plan.measure_withdrawals.get(measure.id)
      .map(saved => MeasureWithdrawal { at: saved.at, note: saved.note }),
  }
}

export query list(user: User, db: State, election_id: Text) -> List<ShownMeasure> {
  plan = access.plan(db, user, election_id)
  plan.measures.map(measure => shown(plan, measure))
}

// A new measure goes last.
export mutation add(
  edit db: State,
  edit tx: Tx,
  election_id: Text,
  details: MeasureDetails,
) -> Text {
  plan = access.plan_to_change(db, tx, election_id, :enter)
  position = (plan.measures.last()?.position else -1) + 1
  measure = Measure { id: tx.new_id(), details, position }
  check_details(plan, measure)
  db.put_measure(election_id, measure)
  rebuild.ballots(edit db, tx, election_id)
  history.record(edit db, edit tx, election_id, "added {describe(plan, measure)}")
  measure.id
}

export mutation update(
  edit db: State,
  edit tx: Tx,
  election_id: Text,
  id: Text,
  change: Edit<MeasureDetails>,
) -> MeasureDetails {
  plan = access.plan_to_change(db, tx, election_id, :enter)
  saved = plan.measure(id)
  measure = Measure { ..saved, details: change.over(saved.details) }
  if measure == saved { return saved.details }
  locks.check_measure(plan, saved)
  check_details(plan, measure)
  db.put_measure(election_id, measure)
  rebuild.ballots(edit db, tx, election_id)
  history.record(edit db, edit tx, election_id, "edited {describe(plan, measure)}")
  measure.details
}

// Puts a measure in front of the one whose id is `before`, or last if that's none.
export mutation move(edit db: State, edit tx: Tx, election_id: Text, id: Text, before: Text?) {
  plan = access.plan_to_change(db, tx, election_id, :enter)
  moved = plan.measure(id)
  measures = ordering.moved(plan.measures, id, before, it => it.id)
    else fail calls.invalid("The measures have changed. Try again.")
  for position, measure in measures {
    invariant differs_only_under(db.measures, (old db).measures, election_id)

    db.put_measure(election_id, Measure { ..copy measure, position })
  }

  rebuild.ballots(edit db, tx, election_id)
  history.record(edit db, edit tx, election_id, "moved {describe(plan, moved)}")
}

export mutation delete(edit db: State, edit tx: Tx, election_id: Text, seen: Seen<ShownMeasure>) {
  plan = access.plan_to_change(db, tx, election_id, :enter)
  measure = plan.measure(seen.value.id)
  locks.check_measure(plan, measure)
  seen.check_unchanged(shown(plan, measure))
  db.measures.remove((election_id, measure.id))
  rebuild.ballots(edit db, tx, election_id)
  history.record(edit db, edit tx, election_id, "deleted {describe(plan, measure)}")
}

fn check_details(plan: Plan, measure: Measure) {
  MeasureDetails { label, title, question, choices, district_id } = measure.details
  if district_id is some(id) { _ = plan.district(id) }
  check_visible(label, "label")
  check_visible(title, "title")
  check_visible(question, "question")
  for choice in choices { check_visible(choice, "choices") }

  label_key = names.key_of(label)
  if plan.measures.any(it => it.id != measure.id and names.key_of(it.details.label) == label_key) {
    fail calls.invalid("This election already has a measure with that label.", field: "label")
  }

  if Set.of(choices.map(choice => names.key_of(choice))).size < choices.size {
    fail calls.invalid("Each choice has to be different.", field: "choices")
  }
}

// A type's `is_blank` lets some invisible marks through, such as a soft hyphen.
fn check_visible(text: Str, field: Str) {
  if names.key_of(text).is_empty() {
    fail calls.invalid("The {field} can't be blank.", field: field)
  }
}

pub fn describe(plan: Plan, measure: Measure) -> Text {
  "{measure.details.label}, {measure.details.title} ({plan.area_name(measure.details.district_id)})"
}
