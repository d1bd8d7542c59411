// What the server saves, and the rules that every change has to follow.
import server/members
import server/private_rows { Private }
import server/saved_state
import server/store
import ./access
import ./account
import ./audit
import ./ballot
import ./ballot { PrintedBallot }
import ./plans
import ./records {
  Contest, District, Election, HistoryLine, Measure, Precinct, Withdrawal, has_passed,
}
import ./roles { Role }
import ./rotation { Rotation }

// A key that has several parts begins with the election's id. Queries and mutations can only look
// inside a Private row through access.stet. The rules and invariants below can too, and main.stet
// claims that nothing else does.
pub type State {
  pub names: store.Table<Text, Text> = store.Table(),  // by user id

  // The id of whoever last invited each user. An older office didn't save that.
  pub inviters: store.Table<Text, Text> = store.Table(),
  pub elections: store.Table<Text, Election> = store.Table(),
  pub precincts: store.Table<(Text, Text), Precinct> = store.Table(),
  pub districts: store.Table<(Text, Text), District> = store.Table(),
  pub contests: store.Table<(Text, Text), Private<Contest>> = store.Table(),
  pub measures: store.Table<(Text, Text), Private<Measure>> = store.Table(),
  pub rotations: store.Table<(Text, Text), Rotation> = store.Table(),              // by contest
  pub printed: store.Table<(Text, Text), Private<PrintedBallot>> = store.Table(),  // by precinct

  // By contest and candidate.
  pub withdrawals: store.Table<(Text, Text, Int), Private<Withdrawal>> = store.Table(),

  // By measure.
  pub measure_withdrawals: store.Table<(Text, Text), Private<Withdrawal>> = store.Table(),
  pub history: store.Table<(Text, Text), Private<HistoryLine>> = store.Table(),
}

pub State is store.Tables

pub type Rows<T: Owned + Copy> = store.Table<(Text, Text), T>

pub fn State.put_contest(edit self, election_id: Str, contest: Contest) {
  @contests.put((election_id, contest.id), Private(election_id, contest))
}

pub fn State.put_measure(edit self, election_id: Str, measure: Measure) {
  @measures.put((election_id, measure.id), Private(election_id, measure))
}

pub fn State.has_printed(self, election_id: Str) -> Bool { @printed.count_under(election_id) > 0 }

// Whether a table is as it was, apart from one election's rows. The proofs of the rules need this
// of a loop that edits rows.
pub spec fn differs_only_under<T: Owned + Copy>(now: Rows<T>, was: Rows<T>, id: Text) -> Bool {
  now.has_same_origin(was)
    and every key: (Text, Text) { key.0 == id or identical(now.row(key), was.row(key)) }
}

pub const database = saved_state.Database<State>.new()

// Users sign in with an email address that they've shown is theirs. Their session is in a cookie.
pub const store_options: saved_state.Options = saved_state.Options {
  members: members.Options {
    token_transport: :cookie,
    names: :confirmed_emails,
    top_role: Role.chief.rank(),  // so that a chief clerk who leaves can be removed by another
  },
}

pub State is saved_state.Stored {
  keeps_members = true
  keeps_jobs = true
  staff_role = Role.clerk.rank()  // The lowest rank for an export that takes `Staff`.

  // This runs after every change. If a rule is broken, nothing is saved. A rule with a
  // `proved require` is also proved of every mutation.
  fn rules(before: State, after: State, edit tx: saved_state.Tx) {
    keep_role_rules(before, after, edit tx)
    keep_printing_rules(before, after, edit tx)
    keep_history_rules(before, after, edit tx)
    keep_past_election_rules(before, after, edit tx)

    // A newly printed copy is the ballot that its precinct had just before. This is proved and
    // never run, since it would build each ballot again. The printing rules and the audit guard it
    // together. It has to stand here, since Stet only passes the groups' `proved require` lines on
    // to the mutations if this function has one too.
    nothing_printed = is_unchanged(before.printed, after.printed)
    if not tx.skips_proof {
      proved require nothing_printed or prints_only_drafts(before, after.printed, tx.now)
    }
  }

  // This runs after every change too, and on all the rows when a new release starts.
  fn invariants(before: State, after: State, edit checks: saved_state.Checks) {
    for id in changed_elections(before, after) {
      checks.guard_rule(
        "only an election that exists has rows",
        after.elections.has(id) or not after.has_rows_under(id),
      )
      election = after.elections.get(id) else continue
      fault = audit.fault_in(plans.load(after, election, private_rows.read_as(id)))
      checks.guard_rule("a ballot has exactly its precinct's contests", fault != :wrong_contests)
      checks.guard_rule("a ballot lists everyone who is running, once", fault != :wrong_names)
      checks.guard_rule("before printing, top positions differ by at most one", fault != :unfair)
      checks.guard_rule(
        "a ballot has each of its precinct's measures, once",
        fault != :wrong_measures,
      )
      checks.guard_rule("no edit contradicts a printed ballot", fault != :printed_differs)
    }
  }
}

// ## Who may make a change

fn keep_role_rules(before: State, after: State, edit tx: saved_state.Tx) {
  is_clerk = tx.role >= Role.clerk.rank()
  is_chief = tx.role >= Role.chief.rank()

  only_own_name =
    after.names.all_changes(before.names, (member_id, _, _) => member_id == tx.user_id)
  tx.guard_rule("only a clerk can set someone else's name", is_clerk or only_own_name)

  nothing_entered = same_entries(before, after) and is_unchanged(before.history, after.history)
  kept_entries = tx.keeps_rule("only a clerk can enter anything", is_clerk or nothing_entered)
  proved require kept_entries

  // A new election counts as having been hidden.
  same_visibility = after.elections.all_changes(before.elections, (_, was, now) => {
    now is some(election) and election.is_published == (was?.is_published else false)
  })

  kept_visibility = tx.keeps_rule(
    "only a chief clerk can publish, hide or delete an election",
    is_chief or same_visibility,
  )
  proved require kept_visibility

  kept_printing = tx.keeps_rule(
    "only a chief clerk can mark a ballot as printed",
    is_chief or is_unchanged(before.printed, after.printed),
  )
  proved require kept_printing

  kept_withdrawals = tx.keeps_rule(
    "only a chief clerk can record or undo a withdrawal",
    is_chief or same_withdrawals(before, after),
  )
  proved require kept_withdrawals
}

// ## Printed ballots

fn keep_printing_rules(before: State, after: State, edit tx: saved_state.Tx) {
  only_adds = after.printed.all_old_rows(before.printed, _ => false)
  kept_copies = tx.keeps_rule("a printed ballot is never changed or removed", only_adds)
  proved require kept_copies

  kept_sources = tx.keeps_rule(
    "marking a ballot as printed changes nothing that ballots are built from",
    is_unchanged(before.printed, after.printed)
      or (same_entries(before, after) and same_withdrawals(before, after)),
  )
  proved require kept_sources

  // Otherwise a new date could reopen an election that has been held.
  same_details = after.elections.all_changes(before.elections, (id, was, now) => {
    was is none or was?.details == now?.details or not before.has_printed(id)
  })

  kept_details =
    tx.keeps_rule("an election with a printed ballot isn't edited or deleted", same_details)
  proved require kept_details
}

pub spec fn prints_only_drafts(
  before: State,
  printed: Rows<Private<PrintedBallot>>,
  now: Moment,
) -> Bool {
  opaque

  every id: Text {
    every precinct_id: Text {
      if before.printed.row((id, precinct_id)) is none
          and printed.row((id, precinct_id)) is some(row) {
        before.had_draft(id, precinct_id, row, now)
      }
    }
  }
}

// Whether `row` is this precinct's ballot, as it's built from these records, marked at `now`.
pub spec fn State.had_draft(
  self,
  id: Text,
  precinct_id: Text,
  row: Private<PrintedBallot>,
  now: Moment,
) -> Bool {
  require id.size <= Size.max_items()

  election = @elections.row(id) else return false
  if plans.load(self, election, private_rows.read_as(id)) returns plan {
    plan.precincts.first_where(it => it.id == precinct_id) is some(precinct)
      and if ballot.build(plan, precinct) returns paper {
        row == Private(id, PrintedBallot { at: now, ballot: paper })
      }
  }
}

// ## The history

fn keep_history_rules(before: State, after: State, edit tx: saved_state.Tx) {
  reader = private_rows.read_as(access.office)

  same_authors = is_unchanged(before.names, after.names) or keeps_authors(before, after, reader)
  tx.guard_rule("a line of history keeps the name that it was written under", same_authors)

  only_grows = after.history.all_changes(before.history, ((election_id, _), was, now) => {
    was is none or (now is none and not after.elections.has(election_id))
  })

  kept_history = tx.keeps_rule("nobody rewrites an election's history", only_grows)
  proved require kept_history

  is_recorded = after.elections.all_changes(
    before.elections,
    (id, _, _) => has_new_line(before, after, id),
  ) and all_edited_in(before, after, id => has_new_line(before, after, id))
  kept_recorded = tx.keeps_rule("a change to an election leaves a line in its history", is_recorded)
  proved require kept_recorded

  is_signed = after.history.all_new_values(
    before.history,
    row => copy row,
    row => row.read(reader) is some(line) and line.user_id == tx.user_id and line.at == tx.now,
  )

  kept_signed = tx.keeps_rule("a line of history says who made the change, and when", is_signed)
  proved require kept_signed
}

// Whether everyone who has a line in any history is still shown by the same name.
fn keeps_authors(before: State, after: State, reader: private_rows.Reader) -> Bool {
  var renamed = account.shown_names(before)
  now = account.shown_names(after)
  renamed.retain((id, name) => now.get(id) != name)
  if renamed.size == 0 { return true }
  for row in before.history.all() {
    if row.value().read(reader) is some(line) and renamed.has(line.user_id) { return false }
  }

  true
}

// An election that has been deleted has no history to add to.
fn has_new_line(before: State, after: State, id: Str) -> Bool {
  after.history.count_under(id) > before.history.count_under(id) or not after.elections.has(id)
}

// ## Elections that are over

fn keep_past_election_rules(before: State, after: State, edit tx: saved_state.Tx) {
  // This is about the rows under an election, and lets them go if it's deleted whole.
  is_in_time =
    all_edited_in(before, after, id => not (before.is_over(id, tx.now) and after.elections.has(id)))
  kept_in_time =
    tx.keeps_rule("nothing is entered, printed or withdrawn in an election that's over", is_in_time)
  proved require kept_in_time

  // This is about the election's own title, county and date, and deleting it. It goes by the row as
  // it was, so one change can't both hide an election and edit it.
  stays_on_record = after.elections.all_changes(before.elections, (_, was, now) => {
    saved = was else return true
    now?.details == saved.details
      or not (saved.is_published and has_passed(saved.details.date, tx.now))
  })

  kept_on_record =
    tx.keeps_rule("an election that's over and published isn't edited or deleted", stays_on_record)
  proved require kept_on_record
}

fn State.is_over(self, id: Str, now: Moment) -> Bool {
  @elections.get(id) is some(election) and has_passed(election.details.date, now)
}

// ## What a change has touched

// Whether no row was added, edited or removed.
inline fn is_unchanged<K: store.SavedKey, V: Owned + Copy + Equal>(
  before: store.Table<K, V>,
  after: store.Table<K, V>,
) -> Bool {
  after.all_changes(before, (_, _, _) => false)
}

// Whether all that clerks enter is unchanged, along with the rotations that follow from it.
inline fn same_entries(before: State, after: State) -> Bool {
  // A new table won't compile until it's listed here.
  State {
    names: _,
    inviters: _,
    elections,
    precincts,
    districts,
    contests,
    measures,
    rotations,
    printed: _,
    withdrawals: _,
    measure_withdrawals: _,
    history: _,
  } = after

  is_unchanged(before.elections, elections)
    and is_unchanged(before.precincts, precincts)
    and is_unchanged(before.districts, districts)
    and is_unchanged(before.contests, contests)
    and is_unchanged(before.measures, measures)
    and is_unchanged(before.rotations, rotations)
}

inline fn same_withdrawals(before: State, after: State) -> Bool {
  is_unchanged(before.withdrawals, after.withdrawals)
    and is_unchanged(before.measure_withdrawals, after.measure_withdrawals)
}

// Whether `rule` is true of each election whose precincts, districts, contests, measures,
// rotations, printed ballots or withdrawals have changed.
inline fn all_edited_in(before: State, after: State, rule: fn(Text) -> Bool) -> Bool {
  State {
    names: _,
    inviters: _,
    elections: _,
    precincts,
    districts,
    contests,
    measures,
    rotations,
    printed,
    withdrawals,
    measure_withdrawals,
    history: _,
  } = after

  precincts.all_changes(before.precincts, (key, _, _) => rule(key.0))
    and districts.all_changes(before.districts, (key, _, _) => rule(key.0))
    and contests.all_changes(before.contests, (key, _, _) => rule(key.0))
    and measures.all_changes(before.measures, (key, _, _) => rule(key.0))
    and rotations.all_changes(before.rotations, (key, _, _) => rule(key.0))
    and printed.all_changes(before.printed, (key, _, _) => rule(key.0))
    and withdrawals.all_changes(before.withdrawals, (key, _, _) => rule(key.0))
    and measure_withdrawals.all_changes(before.measure_withdrawals, (key, _, _) => rule(key.0))
}

fn changed_elections(before: State, after: State) -> Set<Text> {
  State {
    names: _,
    inviters: _,
    elections,
    precincts,
    districts,
    contests,
    measures,
    rotations,
    printed,
    withdrawals,
    measure_withdrawals,
    history: _,
  } = after

  var ids = Set<Text>()
  _ = elections.all_changes(before.elections, (id, _, _) => add_id(edit ids, id))
  _ = precincts.all_changes(before.precincts, (key, _, _) => add_id(edit ids, key.0))
  _ = districts.all_changes(before.districts, (key, _, _) => add_id(edit ids, key.0))
  _ = contests.all_changes(before.contests, (key, _, _) => add_id(edit ids, key.0))
  _ = measures.all_changes(before.measures, (key, _, _) => add_id(edit ids, key.0))
  _ = rotations.all_changes(before.rotations, (key, _, _) => add_id(edit ids, key.0))
  _ = printed.all_changes(before.printed, (key, _, _) => add_id(edit ids, key.0))
  _ = withdrawals.all_changes(before.withdrawals, (key, _, _) => add_id(edit ids, key.0))
  _ = measure_withdrawals.all_changes(
    before.measure_withdrawals,
    (key, _, _) => add_id(edit ids, key.0),
  )
  ids
}

// This returns true so that `all_changes` goes on to the next row.
fn add_id(edit ids: Set<Text>, id: Str) -> Bool {
  _ = ids.add(id)
  true
}

fn State.has_rows_under(self, id: Str) -> Bool {
  @precincts.count_under(id) > 0
    or @districts.count_under(id) > 0
    or @contests.count_under(id) > 0
    or @measures.count_under(id) > 0
    or @rotations.count_under(id) > 0
    or @has_printed(id)
    or @withdrawals.count_under(id) > 0
    or @measure_withdrawals.count_under(id) > 0
    or @history.count_under(id) > 0
}
