// What marking ballots as printed means for the ballots that people read.
part of printing

// Each precinct is shown the same ballot afterward as before, whether or not it was marked.
pub proof fn changes_no_ballot(
  before: State,
  after: State,
  at: Moment,
  election: Election,
  was: Plan,
  now: Plan,
) {
  require only_adds_copies(before, after, at)
  require identical(before.elections.row(election.id), some(election))
  require identical(was, plans.load(before, election, private_rows.read_as(election.id)))
  require identical(now, plans.load(after, election, private_rows.read_as(election.id)))

  claim identical(now, Plan { ..was, printed: now.printed })
  claim shows_the_same(was, now)

  prove every id, printed in was.printed { now.printed.get(id) == printed } by {
    prove before.printed.row((election.id, id)) == Private(election.id, printed)
  }

  prove every id, printed in now.printed {
    if not was.printed.has(id) { is_draft_in(was, id, printed) }
  } by {
    prove after.printed.row((election.id, id)) == Private(election.id, printed)
    prove before.printed.row((election.id, id)) is none
    if after.printed.row((election.id, id)) is some(row) {
      prove before.had_draft(election.id, id, row, at)
    }
  }

  copies_show_the_same(was, now)
}

spec fn shows_the_same(was: Plan, now: Plan) -> Bool {
  every id: Text {
    if was.precinct(id) returns precinct {
      if ballot.current(was, precinct) returns shown {
        if ballot.current(now, precinct) returns again { again == shown }
      }
    }
  }
}

// ## Lemmas

spec fn is_draft_in(plan: Plan, id: Text, printed: PrintedBallot) -> Bool {
  if plan.precinct(id) returns precinct {
    if ballot.build(plan, precinct) returns paper { printed.ballot == paper }
  }
}

proof fn copies_show_the_same(was: Plan, now: Plan) {
  require identical(now, Plan { ..was, printed: now.printed })
  require every id, printed in was.printed { now.printed.get(id) == printed }
  require every id, printed in now.printed { was.printed.has(id) or is_draft_in(was, id, printed) }

  claim shows_the_same(was, now)
}
