// These tests break each rule in `State.rules` on purpose. The mutations never do, so nothing else
// would notice if a rule were weakened or removed.
import ./office { election_on }

fn spring() -> Election { Election { id: "e", details: election_on("2027-03-09") } }

fn line(what: Str) -> Private<HistoryLine> {
  Private("office", HistoryLine { at: Moment.epoch(), user_id: "ann", what })
}

// Returns the rule that this edit breaks, or "" if there's none.
fn broken_by(role: Role, make_edit: fn(edit State)) -> Text {
  var before = State {}
  before.elections.insert("e", spring())
  before.history.insert(("e", "1"), line("added the election"))
  var after = copy before, tx = saved_state.fake_tx("ann", Moment.epoch(), role.rank())
  make_edit(edit after)
  saved_state.run_rules(before, after, edit tx)
  if tx.broken_rule is some(rule) { "{rule.text()}" } else { "" }
}

test "only a clerk can set someone else's name" {
  expect broken_by(:proofreader, db => db.names.put("ann", "Ann")) == ""
  expect broken_by(:proofreader, db => db.names.put("bo", "Bo")).contains("someone else's name")
  expect broken_by(:clerk, db => db.names.put("bo", "Bo")) == ""
}

test "only a clerk can enter an election" {
  moved = Election { ..spring(), details: election_on("2027-04-06") }
  expect broken_by(:clerk, db => db.elections.put("e", moved)) == ""
  expect broken_by(:proofreader, db => db.elections.put("e", moved)).contains("enter anything")
}

test "only a chief clerk can publish or delete an election" {
  published = Election { ..spring(), is_published: true }
  expect broken_by(:chief, db => db.elections.put("e", published)) == ""
  expect broken_by(:clerk, db => db.elections.put(each("e", "f"), published)).contains("publish")
  expect broken_by(:clerk, db => db.elections.remove("e")).contains("delete")
}

test "nobody rewrites an election's history" {
  expect broken_by(:clerk, db => db.history.put(("e", "2"), line("did more"))) == ""
  expect broken_by(:chief, db => db.history.put(("e", "1"), line("did less"))).contains("history")
  expect broken_by(:chief, db => db.history.remove(("e", "1"))).contains("history")
}
