// Marking ballots as printed, which saves a copy that nobody can change.
import calls { Seen }
import server/backend { Tx }
import server/private_rows { Private }
import ./access
import ./ballot
import ./ballot { PrintedBallot }
import ./history
import ./state { State, differs_only_under }

// A ballot as the chief clerk saw it.
pub data SeenBallot { precinct_id: Text, fingerprint: Text }

// If any of the ballots is refused, none is marked. One that's already printed is left as it is.
export mutation mark_printed(
  edit db: State,
  edit tx: Tx,
  election_id: Text,
  seen: Seen<List<SeenBallot>>,
) {
  plan = access.plan_to_change(db, tx, election_id, :print)
  var numbers = List<Text>()
  for SeenBallot { precinct_id, fingerprint } in seen.value {
    invariant differs_only_under(db.printed, (old db).printed, election_id)
    invariant if numbers.is_empty() { identical(db.printed, (old db).printed) }

    paper = ballot.current(plan, plan.precinct(precinct_id))
    name = "The ballot for precinct {paper.precinct_number}"
    Seen.of(fingerprint)
      .check_unchanged(paper.fingerprint(), "{name} has changed since you saw it. Check it again.")
    if paper.sections.is_empty() {
      fail calls.invalid("{name} has no contests, so it can't be printed.")
    }

    if db.printed.has((election_id, precinct_id)) { continue }
    numbers.push(paper.precinct_number)
    db.printed.insert((election_id, precinct_id), Private(election_id, PrintedBallot {
      at: tx.now,
      ballot: paper,
    }))
  }

  if numbers.is_empty() { return }
  what = "marked {numbers.size.with_noun("ballot", "ballots")} as printed ({numbers.join(", ")})"
  history.record(edit db, edit tx, election_id, what)
}
