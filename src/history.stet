// Who did what to an election, and when.
import server/backend { Tx, User }
import server/private_rows { Private }
import ./access
import ./account
import ./records { HistoryLine }
import ./state { State }

pub data Entry { key id: Text, at: Moment, who: Text, what: Text }

// `next` is what to pass as `before` for the following page, if there is one.
pub data HistoryPage { entries: List<Entry>, next: Text? }

const page_size = 50

// `what` follows the person's name, as in "added precinct 101".
pub fn record(edit db: State, edit tx: Tx, election_id: Str, what: Str) {
  claim db.history.count_in(:under(election_id))
    == (old db).history.count_in(:under(election_id)) + 1

  line = HistoryLine { at: tx.now, user_id: tx.user_id, what }
  db.history.insert((election_id, tx.new_id()), Private(access.office, line))
}

// The newest entry comes first.
export query list(user: User, db: State, election_id: Text, before: Text?) -> HistoryPage {
  election = access.election(db, user, election_id)
  names = account.shown_names(db)
  newest_first = db.history.all().under(election.id).reversed()
  page = newest_first.page(before else "", page_size, ((_, id), stored) => {
    HistoryLine { at, user_id, what } = access.history_line(user, stored)
    Entry { id, at, who: names.get(user_id) else "", what }
  })

  HistoryPage { entries: page.items, next: page.next }
}
