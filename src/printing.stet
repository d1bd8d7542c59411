// Marking ballots as printed, which saves a copy that nobody can change.
import calls { Seen }
import server/backend { Tx }
import server/private_rows { Private }
import ./access
import ./ballot
import ./ballot { PrintedBallot }
import ./history
import ./plans
import ./plans { Plan }
import ./records { Election }
import ./state { State, differs_only_under, prints_only_drafts }

part printing/meaning

// A ballot as the chief clerk saw it.
pub data SeenBallot { precinct_id: Text, fingerprint: Text }

// If any of the ballots is refused, none is marked. One that's already printed is left as it is.
export mutation mark_printed(
  edit db: State,
  edit tx: Tx,
  election_id: Text,
  seen: Seen<List<SeenBallot>>,
) {
  claim if succeeds { only_adds_copies(old db, db, tx.now) }

  // Each ballot that was sent ends up printed, and each that's newly printed was sent, with the
  // fingerprint of the copy that's saved.
  claim if succeeds {
    every it in seen.value { db.printed.row((election_id, it.precinct_id)) is not none }
  }

  claim every id: Text {
    if (old db).printed.row((election_id, id)) is none
        and db.printed.row((election_id, id)) is some(row) {
      was_seen(seen.value, election_id, id, row)
    }
  }

  plan = access.plan_to_change(db, tx, election_id, :print)
  var numbers = List<Text>()
  for done, SeenBallot { precinct_id, fingerprint } in seen.value {
    invariant differs_only_under(db.printed, (old db).printed, election_id)
    invariant every id: Text {
      if (old db).printed.row((election_id, id)) is some(row) {
        identical(db.printed.row((election_id, id)), some(row))
      } else if db.printed.row((election_id, id)) is some(row) {
        (old db).had_draft(election_id, id, row, tx.now)
      } else {
        true
      }
    }

    invariant every id: Text {
      if (old db).printed.row((election_id, id)) is none
          and db.printed.row((election_id, id)) is some(row) {
        was_seen(seen.value, election_id, id, row)
      }
    }

    invariant every it in seen.value[..done] {
      db.printed.row((election_id, it.precinct_id)) is not none
    }

    invariant if numbers.is_empty() { identical(db.printed, (old db).printed) }

    paper = ballot.current(plan, plan.precinct(precinct_id))
    name = "The ballot for precinct {paper.precinct_number}"
    Seen.of(fingerprint)
      .check_unchanged(paper.fingerprint(), "{name} has changed since you saw it. Check it again.")
    if paper.sections.is_empty() and paper.measures.is_empty() {
      fail calls.invalid("{name} has no contests or measures, so it can't be printed.")
    }

    if db.printed.has((election_id, precinct_id)) { continue }
    numbers.push(paper.precinct_number)
    db.printed.insert((election_id, precinct_id), Private(election_id, PrintedBallot {
      at: tx.now,
      ballot: paper,
    }))
  }

  if numbers.is_empty() { return }
  what = "marked {numbers.size.with_noun("ballot", "ballots")} as printed ({numbers.join(", ")})"
  history.record(edit db, edit tx, election_id, what)
}

// printing/meaning.stet proves that such a change leaves everyone with the ballot that they had.
pub spec fn only_adds_copies(before: State, after: State, now: Moment) -> Bool {
  identical(after, State { ..before, printed: after.printed, history: after.history })
    and prints_only_drafts(before, after.printed, now)
    and every key: (Text, Text) {
      before.printed.row(key) is none or identical(after.printed.row(key), before.printed.row(key))
    }
}

spec fn was_seen(
  seen: [SeenBallot],
  election_id: Text,
  id: Text,
  row: Private<PrintedBallot>,
) -> Bool {
  row.read(private_rows.read_as(election_id)) is some(printed) and any it in seen {
    it.precinct_id == id and it.fingerprint == printed.ballot.fingerprint()
  }
}
