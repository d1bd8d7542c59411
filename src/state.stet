// What the server saves, and the rules that every change has to follow.
import server/members
import server/private_rows { Private }
import server/saved_state
import server/store
import ./access
import ./account
import ./audit
import ./ballot
import ./ballot { PrintedBallot }
import ./plans
import ./records {
  Contest, District, Election, HistoryLine, Measure, Precinct, Withdrawal, has_passed,
}
import ./roles { Role }
import ./rotation { Rotation }

// A key that has two parts begins with the election's id. Only access.stet can look inside a
// Private row.
pub type State {
  pub names: store.Table<Text, Text> = store.Table(),  // by user id

  // The id of whoever last invited each user. An older office didn't save that.
  pub inviters: store.Table<Text, Text> = store.Table(),
  pub elections: store.Table<Text, Election> = store.Table(),
  pub precincts: store.Table<(Text, Text), Precinct> = store.Table(),
  pub districts: store.Table<(Text, Text), District> = store.Table(),
  pub contests: store.Table<(Text, Text), Private<Contest>> = store.Table(),
  pub measures: store.Table<(Text, Text), Private<Measure>> = store.Table(),
  pub rotations: store.Table<(Text, Text), Rotation> = store.Table(),              // by contest
  pub printed: store.Table<(Text, Text), Private<PrintedBallot>> = store.Table(),  // by precinct

  // By contest and candidate.
  pub withdrawals: store.Table<(Text, Text, Int), Private<Withdrawal>> = store.Table(),

  // By measure.
  pub measure_withdrawals: store.Table<(Text, Text), Private<Withdrawal>> = store.Table(),
  pub history: store.Table<(Text, Text), Private<HistoryLine>> = store.Table(),
}

pub State is store.Tables

pub type Rows<T: Owned + Copy> = store.Table<(Text, Text), T>

pub fn State.put_contest(edit self, election_id: Str, contest: Contest) {
  @contests.put((election_id, contest.id), Private(election_id, contest))
}

pub fn State.put_measure(edit self, election_id: Str, measure: Measure) {
  @measures.put((election_id, measure.id), Private(election_id, measure))
}

pub fn State.has_printed(self, election_id: Str) -> Bool { @printed.count_under(election_id) > 0 }

// Whether a table is as it was, apart from one election's rows. The proofs of the rules need this
// of a loop that edits rows.
pub spec fn differs_only_under<T: Owned + Copy>(now: Rows<T>, was: Rows<T>, id: Text) -> Bool {
  now.has_same_origin(was)
    and every key: (Text, Text) { key.0 == id or identical(now.row(key), was.row(key)) }
}

pub const database = saved_state.Database<State>.new()

// Users sign in with an email address that they've shown is theirs. Their session is in a cookie.
pub const store_options: saved_state.Options = saved_state.Options {
  members: members.Options {
    token_transport: :cookie,
    names: :confirmed_emails,
    top_role: Role.chief.rank(),  // so that a chief clerk who leaves can be removed by another
  },
}

pub State is saved_state.Stored {
  keeps_members = true
  keeps_jobs = true
  staff_role = Role.clerk.rank()  // The lowest rank for an export that takes `Staff`.

  // This runs after every change. If a rule is broken, nothing is saved.
  fn rules(before: State, after: State, edit tx: saved_state.Tx) {
    State {
      names,
      inviters: _,
      elections,
      precincts,
      districts,
      contests,
      measures,
      rotations,
      printed,
      withdrawals,
      measure_withdrawals,
      history,
    } = after

    is_clerk = tx.role >= Role.clerk.rank()
    is_chief = tx.role >= Role.chief.rank()

    only_own_name = names.all_changes(before.names, (member_id, _, _) => member_id == tx.user_id)
    tx.guard_rule("only a clerk can set someone else's name", only_own_name or is_clerk)

    same_authors = names.all_changes(before.names, (_, _, _) => false)
      or keeps_authors(before, after, private_rows.read_as(access.office))
    tx.guard_rule("a line of history keeps the name that it was written under", same_authors)

    same_entries = elections.all_changes(before.elections, (_, _, _) => false)
      and precincts.all_changes(before.precincts, (_, _, _) => false)
      and districts.all_changes(before.districts, (_, _, _) => false)
      and contests.all_changes(before.contests, (_, _, _) => false)
      and measures.all_changes(before.measures, (_, _, _) => false)
      and rotations.all_changes(before.rotations, (_, _, _) => false)
    nothing_entered = same_entries and history.all_changes(before.history, (_, _, _) => false)
    kept_entries = tx.keeps_rule("only a clerk can enter anything", is_clerk or nothing_entered)
    proved require kept_entries

    same_elections = elections.all_changes(before.elections, (_, was, now) => {
      now is some(election) and election.is_published == (was?.is_published else false)
    })

    kept_elections = tx.keeps_rule(
      "only a chief clerk can publish, hide or delete an election",
      is_chief or same_elections,
    )
    proved require kept_elections

    stays_printed = printed.all_old_rows(before.printed, _ => false)
    kept_printed = tx.keeps_rule("a printed ballot is never changed or removed", stays_printed)
    proved require kept_printed

    nothing_printed = printed.all_changes(before.printed, (_, _, _) => false)
    kept_printing =
      tx.keeps_rule("only a chief clerk can mark a ballot as printed", is_chief or nothing_printed)
    proved require kept_printing

    same_withdrawals = withdrawals.all_changes(before.withdrawals, (_, _, _) => false)
      and measure_withdrawals.all_changes(before.measure_withdrawals, (_, _, _) => false)
    kept_withdrawals = tx.keeps_rule(
      "only a chief clerk can record or undo a withdrawal",
      is_chief or same_withdrawals,
    )
    proved require kept_withdrawals

    kept_others = tx.keeps_rule(
      "marking a ballot as printed changes nothing that ballots are built from",
      nothing_printed or (same_entries and same_withdrawals),
    )
    proved require kept_others

    only_grows = history.all_changes(before.history, ((election_id, _), was, now) => {
      was is none or (now is none and not elections.has(election_id))
    })

    kept_history = tx.keeps_rule("nobody rewrites an election's history", only_grows)
    proved require kept_history

    is_recorded = elections.all_changes(
      before.elections,
      (id, _, _) => has_new_line(before, after, id),
    ) and all_edited_in(before, after, id => has_new_line(before, after, id))
    kept_recorded =
      tx.keeps_rule("a change to an election leaves a line in its history", is_recorded)
    proved require kept_recorded

    is_signed = history.all_new_values(
      before.history,
      row => copy row,
      row => {
        row.read(private_rows.read_as(access.office)) is some(line)
          and line.user_id == tx.user_id
          and line.at == tx.now
      },
    )

    kept_signed = tx.keeps_rule("a line of history says who made the change, and when", is_signed)
    proved require kept_signed

    // The next two rules cover its title, county and date, and deleting it whole.
    is_in_time =
      all_edited_in(before, after, id => not (before.is_over(id, tx.now) and elections.has(id)))
    kept_in_time = tx.keeps_rule(
      "nothing is entered, printed or withdrawn in an election that's over",
      is_in_time,
    )
    proved require kept_in_time

    // Otherwise a new date could reopen one that has been held.
    same_heading = elections.all_changes(before.elections, (id, was, now) => {
      was is none or was?.details == now?.details or not before.has_printed(id)
    })

    kept_heading =
      tx.keeps_rule("an election with a printed ballot isn't edited or deleted", same_heading)
    proved require kept_heading

    // This goes by the row as it was, so one change can't both hide an election and edit it.
    stays_on_record = elections.all_changes(before.elections, (_, was, now) => {
      saved = was else return true
      now?.details == saved.details
        or not (saved.is_published and has_passed(saved.details.date, tx.now))
    })

    kept_on_record = tx.keeps_rule(
      "an election that's over and published isn't edited or deleted",
      stays_on_record,
    )
    proved require kept_on_record

    // A newly printed copy is the ballot that its precinct had just before. This is proved and
    // never run, since it would build each ballot again. `kept_others` and the audit guard it
    // together.
    if not tx.skips_proof {
      proved require nothing_printed or prints_only_drafts(before, printed, tx.now)
    }
  }

  // This runs after every change too, and on all the rows when a new release starts.
  fn invariants(before: State, after: State, edit checks: saved_state.Checks) {
    for id in changed_elections(before, after) {
      checks.guard_rule(
        "only an election that exists has rows",
        after.elections.has(id) or not after.has_rows_under(id),
      )
      election = after.elections.get(id) else continue
      fault = audit.fault_in(plans.load(after, election, private_rows.read_as(id)))
      checks.guard_rule("a ballot has exactly its precinct's contests", fault != :wrong_contests)
      checks.guard_rule("a ballot lists everyone who is running, once", fault != :wrong_names)
      checks.guard_rule("before printing, top positions differ by at most one", fault != :unfair)
      checks.guard_rule(
        "a ballot has each of its precinct's measures, once",
        fault != :wrong_measures,
      )
      checks.guard_rule("no edit contradicts a printed ballot", fault != :printed_differs)
    }
  }
}

// Whether `rule` is true of each election whose precincts, districts, contests, measures,
// rotations, printed ballots or withdrawals have changed.
inline fn all_edited_in(before: State, after: State, rule: fn(Text) -> Bool) -> Bool {
  State {
    names: _,
    inviters: _,
    elections: _,
    precincts,
    districts,
    contests,
    measures,
    rotations,
    printed,
    withdrawals,
    measure_withdrawals,
    history: _,
  } = after

  precincts.all_changes(before.precincts, (key, _, _) => rule(key.0))
    and districts.all_changes(before.districts, (key, _, _) => rule(key.0))
    and contests.all_changes(before.contests, (key, _, _) => rule(key.0))
    and measures.all_changes(before.measures, (key, _, _) => rule(key.0))
    and rotations.all_changes(before.rotations, (key, _, _) => rule(key.0))
    and printed.all_changes(before.printed, (key, _, _) => rule(key.0))
    and withdrawals.all_changes(before.withdrawals, (key, _, _) => rule(key.0))
    and measure_withdrawals.all_changes(before.measure_withdrawals, (key, _, _) => rule(key.0))
}

// Whether everyone who has a line in any history is still shown by the same name.
fn keeps_authors(before: State, after: State, reader: private_rows.Reader) -> Bool {
  var renamed = account.shown_names(before)
  now = account.shown_names(after)
  renamed.retain((id, name) => now.get(id) != name)
  if renamed.size == 0 { return true }
  for row in before.history.all() {
    if row.value().read(reader) is some(line) and renamed.has(line.user_id) { return false }
  }

  true
}

// An election that has been deleted has no history to add to.
fn has_new_line(before: State, after: State, id: Str) -> Bool {
  after.history.count_under(id) > before.history.count_under(id) or not after.elections.has(id)
}

pub spec fn prints_only_drafts(
  before: State,
  printed: Rows<Private<PrintedBallot>>,
  now: Moment,
) -> Bool {
  opaque

  every id: Text {
    every precinct_id: Text {
      if before.printed.row((id, precinct_id)) is none
          and printed.row((id, precinct_id)) is some(row) {
        before.had_draft(id, precinct_id, row, now)
      }
    }
  }
}

// Whether `row` is this precinct's ballot, as it's built from these records, marked at `now`.
pub spec fn State.had_draft(
  self,
  id: Text,
  precinct_id: Text,
  row: Private<PrintedBallot>,
  now: Moment,
) -> Bool {
  require id.size <= Size.max_items()

  election = @elections.row(id) else return false
  if plans.load(self, election, private_rows.read_as(id)) returns plan {
    plan.precincts.first_where(it => it.id == precinct_id) is some(precinct)
      and if ballot.build(plan, precinct) returns paper {
        row == Private(id, PrintedBallot { at: now, ballot: paper })
      }
  }
}

fn State.is_over(self, id: Str, now: Moment) -> Bool {
  @elections.get(id) is some(election) and has_passed(election.details.date, now)
}

fn changed_elections(before: State, after: State) -> Set<Text> {
  State {
    names: _,
    inviters: _,
    elections,
    precincts,
    districts,
    contests,
    measures,
    rotations,
    printed,
    withdrawals,
    measure_withdrawals,
    history: _,
  } = after

  var ids = Set<Text>()
  _ = elections.all_changes(before.elections, (id, _, _) => add_id(edit ids, id))
  _ = precincts.all_changes(before.precincts, (key, _, _) => add_id(edit ids, key.0))
  _ = districts.all_changes(before.districts, (key, _, _) => add_id(edit ids, key.0))
  _ = contests.all_changes(before.contests, (key, _, _) => add_id(edit ids, key.0))
  _ = measures.all_changes(before.measures, (key, _, _) => add_id(edit ids, key.0))
  _ = rotations.all_changes(before.rotations, (key, _, _) => add_id(edit ids, key.0))
  _ = printed.all_changes(before.printed, (key, _, _) => add_id(edit ids, key.0))
  _ = withdrawals.all_changes(before.withdrawals, (key, _, _) => add_id(edit ids, key.0))
  _ = measure_withdrawals.all_changes(
    before.measure_withdrawals,
    (key, _, _) => add_id(edit ids, key.0),
  )
  ids
}

// This returns true so that `all_changes` goes on to the next row.
fn add_id(edit ids: Set<Text>, id: Str) -> Bool {
  _ = ids.add(id)
  true
}

fn State.has_rows_under(self, id: Str) -> Bool {
  @precincts.count_under(id) > 0
    or @districts.count_under(id) > 0
    or @contests.count_under(id) > 0
    or @measures.count_under(id) > 0
    or @rotations.count_under(id) > 0
    or @has_printed(id)
    or @withdrawals.count_under(id) > 0
    or @measure_withdrawals.count_under(id) > 0
    or @history.count_under(id) > 0
}
