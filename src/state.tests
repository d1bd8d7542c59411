// These tests break each rule and invariant on purpose. The mutations never do, so nothing else
// would notice if one were weakened or removed.
import time
import ./ballot
import ./office { election_on, measure_labeled, precinct_numbered }
import ./records { CandidateDetails, ContestDetails, ElectionDetails }

fn spring() -> Election { Election { id: "e", details: election_on("2027-03-09") } }

fn contest_of(id: Str, district_id: Text?, names: [Str]) -> Contest {
  var contest = Contest { id, details: ContestDetails { title: id, district_id }, position: 0 }
  for name in names { _ = contest.add_candidate(CandidateDetails { name }) }
  contest
}

fn line(what: Str, at: Moment = Moment.epoch(), user_id: Str = "ann") -> Private<HistoryLine> {
  Private("office", HistoryLine { at, user_id, what })
}

fn add_precinct(edit db: State, id: Str) {
  db.precincts.put(("e", id), Precinct { id, details: precinct_numbered(id) })
}

fn set_ward(edit db: State, precincts: List<Text>) {
  db.districts.put(("e", "ward"), District {
    id: "ward",
    name: "Ward",
    precincts: Set.of(precincts),
  })
}

fn set_orders(edit db: State, contest_id: Str, orders: [(Text, List<Int>)]) {
  db.rotations.put(("e", contest_id), Rotation {
    rivals: [1, 2],
    orders: Map.of(orders, it => copy it),
  })
}

fn set_measure(edit db: State, id: Str, district_id: Text?, label: Str? = none) {
  db.put_measure("e", Measure {
    id,
    details: measure_labeled(label else id, district_id),
    position: 0,
  })
}

fn withdraw_ed(edit db: State) {
  db.withdrawals.put(("e", "council", 2), Private("e", Withdrawal { at: Moment.epoch(), note: "" }))
}

fn withdraw_measure(edit db: State, id: Str) {
  db.measure_withdrawals.put(("e", id), Private("e", Withdrawal { at: Moment.epoch(), note: "" }))
}

fn print(edit db: State, precinct_id: Str) {
  plan = plans.load(db, spring(), private_rows.read_as("e"))
  paper = ballot.build(plan, plan.precinct(precinct_id) catch _ { panic("no such precinct") })
  db.printed.put(("e", precinct_id), Private("e", PrintedBallot {
    at: Moment.epoch(),
    ballot: paper,
  }))
}

// Precincts a, b and c vote for the mayor and on the bond, and a is printed. Only b and c vote for
// the council and on the levy.
fn sample_state() -> State {
  var db = State {}
  db.names.insert("amy", "Ann Lee")
  db.names.insert("ann", "Ann Lee")
  db.elections.insert("e", spring())
  db.history.insert(("e", "1"), line("added the election"))
  db.elections.insert("empty", Election { ..spring(), id: "empty" })
  db.history.insert(("empty", "1"), line("added the election"))
  db.elections.insert("public", Election { ..spring(), id: "public", is_published: true })
  for id in ["a", "b", "c"] { add_precinct(edit db, id) }
  set_ward(edit db, ["b", "c"])
  db.put_contest("e", contest_of("mayor", none, ["Ada", "Ben"]))
  db.put_contest("e", contest_of("council", "ward", ["Di", "Ed"]))
  set_orders(edit db, "mayor", [("a", [1, 2]), ("b", [2, 1]), ("c", [1, 2])])
  set_orders(edit db, "council", [("b", [1, 2]), ("c", [2, 1])])
  set_measure(edit db, "bond", none)
  set_measure(edit db, "levy", "ward")
  print(edit db, "a")
  db
}

// Returns the rule that this edit breaks, or "" if there's none. It's made by ann.
fn broken_by_only(role: Role, make_edit: fn(edit State), now: Moment = Moment.epoch()) -> Text {
  before = sample_state()
  var after = copy before, tx = saved_state.fake_tx("ann", now, role.rank())
  make_edit(edit after)
  saved_state.run_rules(before, after, edit tx)
  if tx.broken_rule is some(rule) { "{rule.text()}" } else { "" }
}

// The same, for an edit that's recorded in the history.
fn broken_by(role: Role, make_edit: fn(edit State), now: Moment = Moment.epoch()) -> Text {
  broken_by_only(role, db => {
    make_edit(edit db)
    for id in db.elections.all().keys() { db.history.put((id, "9"), line("edited", now)) }
  }, now: now)
}

test "only a clerk can set someone else's name" {
  expect broken_by_only(:proofreader, db => db.names.put("ann", "Ann Lee (2)")) == ""
  expect broken_by_only(:proofreader, db => db.names.put("bo", "Bo"))
    .contains("someone else's name")
  expect broken_by_only(:clerk, db => db.names.put("bo", "Bo")) == ""
}

// ann has lines in the history, as "Ann Lee (2)", and amy has none.
test "a line of history keeps the name that it was written under" {
  rule = "a line of history keeps the name that it was written under"
  expect broken_by_only(:chief, db => db.names.put("ann", "Ann")) == rule
  expect broken_by_only(:chief, db => db.names.remove("ann")) == rule
  expect broken_by_only(:chief, db => db.names.remove("amy")) == rule
  expect broken_by_only(:chief, db => db.names.put("al", "ann lee")) == rule
  expect broken_by_only(:chief, db => {
    db.names.put("amy", "Amy")
    db.names.put("ann", "Ann Lee (2)")
  }) == ""
}

// Each of these edits a different table.
table Change       | least: Role {
  add_election     | :clerk
  edit_precinct    | :clerk
  add_district     | :clerk
  edit_contest     | :clerk
  rotate           | :clerk
  edit_measure     | :clerk
  print_ballot     | :chief
  withdraw_measure | :chief
  withdraw_name    | :chief
}

fn make(edit db: State, change: Change) {
  match change {
    :add_election => db.elections.put("f", Election { ..spring(), id: "f" })
    :edit_precinct =>
      db.precincts.put(("e", "b"), Precinct { id: "b", details: precinct_numbered("B2") })
    :add_district =>
      db.districts.put(("e", "fire"), District { id: "fire", name: "Fire", precincts: Set() })
    :edit_contest => db.put_contest("e", contest_of("council", "ward", ["Dot", "Ed"]))
    :rotate => set_orders(edit db, "council", [("b", [2, 1]), ("c", [1, 2])])
    :edit_measure => set_measure(edit db, "levy", "ward", label: "Levy 2")
    :print_ballot => print(edit db, "b")
    :withdraw_measure => withdraw_measure(edit db, "levy")
    :withdraw_name => withdraw_ed(edit db)
  }
}

test "only a clerk can enter anything" {
  change = each(Change.all.filter(it => it.least is :clerk))
  expect broken_by(:clerk, db => make(edit db, change)) == ""
  expect broken_by_only(:proofreader, db => make(edit db, change)).contains("enter anything")
  expect broken_by(:proofreader, _ => {}).contains("enter anything")
}

test "a change to an election leaves a line in its own history" {
  change = each(Change.all)
  expect broken_by_only(:chief, db => make(edit db, change)).contains("leaves a line")
  expect broken_by_only(:chief, db => {
    make(edit db, change)
    db.history.put(("other", "1"), line("edited"))
  }).contains("leaves a line")
}

test "a line of history can't be put down to someone else, or to another time" {
  forged = each(line("edited", user_id: "bo"), line("edited", at: Moment.epoch() + 1s))
  expect broken_by(:chief, db => db.history.put(("e", "2"), forged)).contains("who made the change")
}

test "nothing is entered, printed or withdrawn in an election that's over" {
  over = time.parse("2027-03-10T12:00:00Z") else panic("that's a time")
  change = each(Change.all.filter(it => it is not :add_election))
  expect broken_by(:chief, db => make(edit db, change), now: over).contains("that's over")
  expect broken_by(:chief, db => make(edit db, :edit_precinct), now: over - 1s) == ""
  published = Election { ..spring(), is_published: true }
  expect broken_by(:chief, db => db.elections.put("e", published), now: over) == ""
}

test "an election with a printed ballot isn't edited or deleted" {
  rule = "an election with a printed ballot isn't edited or deleted"
  postponed = Election { ..spring(), details: election_on("2027-03-16") }
  expect broken_by(:chief, db => db.elections.put("e", postponed)) == rule
  expect broken_by(:chief, db => db.elections.remove("e")) == rule
}

test "an election that's over and published can be hidden, but not edited or deleted" {
  rule = "an election that's over and published isn't edited or deleted"
  over = time.parse("2027-03-10T12:00:00Z") else panic("that's a time")
  details = each(
    ElectionDetails { ..spring().details, title: "Fall Election" },
    ElectionDetails { ..spring().details, jurisdiction: "Birch County" },
    election_on("2027-04-06"),
  )

  edited = Election { id: "public", details, is_published: each(true, false) }
  expect broken_by(:chief, db => db.elections.put("public", edited), now: over) == rule
  expect broken_by(:chief, db => db.elections.put("public", edited), now: over - 1s) == ""
  expect broken_by(:chief, db => db.elections.remove("public"), now: over) == rule
  hidden = Election { ..spring(), id: "public" }
  expect broken_by(:chief, db => db.elections.put("public", hidden), now: over) == ""
  still_hidden = Election { id: "empty", details }
  expect broken_by(:chief, db => db.elections.put("empty", still_hidden), now: over) == ""
}

test "only a chief clerk can publish or delete an election" {
  published = Election { ..spring(), id: each("e", "f"), is_published: true }
  expect broken_by(:chief, db => db.elections.put(published.id, published)) == ""
  expect broken_by(:clerk, db => db.elections.put(published.id, published)).contains("publish")
  expect broken_by(:clerk, db => db.elections.remove("e")).contains("delete")
}

test "nobody rewrites an election's history" {
  expect broken_by(:clerk, db => db.history.put(("e", "2"), line("did more"))) == ""
  expect broken_by(:chief, db => db.history.put(("e", "1"), line("did less"))).contains("history")
  expect broken_by(:chief, db => db.history.remove(("e", "1"))).contains("history")
}

test "only a chief clerk can mark a ballot as printed, and nobody can take that back" {
  expect broken_by(:chief, db => print(edit db, "b")) == ""
  expect broken_by(:clerk, db => print(edit db, "b")).contains("mark a ballot")
  expect broken_by(:chief, db => db.printed.remove(("e", "a"))).contains("never changed")
  expect broken_by(:chief, db => {
    set_orders(edit db, "mayor", [("a", [2, 1]), ("b", [2, 1]), ("c", [1, 2])])
    print(edit db, "a")
  }).contains("never changed")
}

test "marking a ballot as printed changes nothing that ballots are built from" {
  change = each(Change.all.filter(it => it is not :print_ballot))
  expect broken_by(:chief, db => {
    print(edit db, "c")
    make(edit db, change)
  }) == "marking a ballot as printed changes nothing that ballots are built from"
}

test "a copy that isn't its precinct's ballot can't be marked as printed" {
  expect broken_by(:chief, db => {
    plan = plans.load(db, spring(), private_rows.read_as("e"))
    var paper = ballot.build(plan, plan.precincts[1])
    paper.sections[1].candidates.reverse()
    db.printed.put(("e", "b"), Private("e", PrintedBallot { at: Moment.epoch(), ballot: paper }))
  }) == "no edit contradicts a printed ballot"
}

test "only a chief clerk can record a withdrawal" {
  role = each(Role.clerk, Role.chief)
  broken = broken_by(role, db => {
    withdraw_ed(edit db)
    set_orders(edit db, "council", [("b", [1]), ("c", [1])])
  })

  expect if role is :chief { broken == "" } else { broken.contains("a withdrawal") }
}

test "a ballot has exactly its precinct's contests" {
  rule = "a ballot has exactly its precinct's contests"
  expect broken_by(:chief, db => add_precinct(edit db, "d")) == rule
  expect broken_by(:chief, db => set_ward(edit db, ["b"])) == rule
  expect broken_by(:chief, db => set_ward(edit db, ["a", "b"])) == rule
  expect broken_by(:chief, db => db.districts.remove(("e", "ward"))) == rule
}

test "a precinct that's gone can't keep its turn at the top" {
  expect broken_by(:chief, db => {
    db.precincts.remove(("e", "c"))
    set_orders(edit db, "mayor", [("a", [1, 2]), ("b", [2, 1])])
  }) == "a ballot has exactly its precinct's contests"
}

test "two candidates can't share an id, and nobody is listed who isn't one" {
  rule = "a ballot lists everyone who is running, once"
  var council = contest_of("council", "ward", ["Di", "Ed"])
  council.next_candidate_id = 2
  _ = council.add_candidate(CandidateDetails { name: "Twin" })
  expect broken_by(:chief, db => db.put_contest("e", council)) == rule
  expect broken_by(:chief, db => set_orders(edit db, "council", [("b", [1, 2, 9]), ("c", [2, 1])]))
    == rule
}

test "a ballot lists everyone who is running, once" {
  rule = "a ballot lists everyone who is running, once"
  expect broken_by(:chief, db => set_orders(edit db, "council", [("b", [1, 1]), ("c", [2, 1])]))
    == rule
  expect broken_by(:chief, db => db.put_contest("e", contest_of("mayor", none, [
    "Ada", "Ben", "Cy",
  ]))) == rule
  expect broken_by(:chief, db => db.put_contest("e", contest_of("mayor", none, ["Ada"]))) == rule
  expect broken_by(:chief, db => withdraw_ed(edit db)) == rule
}

test "before printing, top positions differ by at most one" {
  expect broken_by(:chief, db => set_orders(edit db, "council", [("b", [1, 2]), ("c", [1, 2])]))
    .contains("top positions")
}

test "no edit contradicts a printed ballot" {
  rule = "no edit contradicts a printed ballot"
  expect broken_by(:chief, db => db.put_contest("e", contest_of("mayor", none, ["Abe", "Ben"])))
    == rule
  expect broken_by(:chief, db => {
    db.precincts.remove(("e", "a"))
    set_orders(edit db, "mayor", [("b", [2, 1]), ("c", [1, 2])])
  }) == rule

  expect broken_by(:chief, db => {
    set_ward(edit db, ["a", "b"])
    set_orders(edit db, "council", [("a", [1, 2]), ("b", [2, 1])])
  }) == rule
}

test "only a chief clerk can withdraw a measure, printed or not" {
  id = each("bond", "levy")
  expect broken_by(:chief, db => withdraw_measure(edit db, id)) == ""
  expect broken_by(:clerk, db => withdraw_measure(edit db, id)).contains("a withdrawal")
}

test "a measure can't be there twice, or be for a district that's gone" {
  rule = "a ballot has each of its precinct's measures, once"
  expect broken_by(:chief, db => set_measure(edit db, "levy", "gone")) == rule
  twin = Measure { id: "levy", details: measure_labeled("Twin", "ward"), position: 1 }
  expect broken_by(:chief, db => db.measures.put(("e", "twin"), Private("e", twin))) == rule
}

test "no edit contradicts a printed ballot's measures" {
  rule = "no edit contradicts a printed ballot"
  expect broken_by(:chief, db => set_measure(edit db, "bond", none, label: "Bond 2")) == rule
  expect broken_by(:chief, db => set_measure(edit db, "levy", none)) == rule
  expect broken_by(:chief, db => db.measures.remove(("e", "bond"))) == rule
  expect broken_by(:chief, db => {
    withdraw_measure(edit db, "bond")
    set_measure(edit db, "bond", "ward")
  }) == rule
}

test "only an election that exists has rows" {
  expect broken_by(:chief, db => db.elections.remove("empty")).contains("election that exists")
}
