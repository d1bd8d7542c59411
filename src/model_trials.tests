// Trials of the server against the plain model in model.tests. Each makes edits, in any order, and
// checks from outside that they're refused when they should be and that the ballots are right.
import calls { Edit, Seen }
import server/scenarios { Reply, TestClient, anonymous }
import ./candidates
import ./contests { ShownContest }
import ./districts { DistrictDetails }
import ./elections
import ./history
import ./main { play }
import ./measure_withdrawals
import ./measures { ShownMeasure }
import ./model { Kind, Model, Move, Proposal, Race, Runner }
import ./office {
  Office, clerk, empty_office, precinct_numbered, proofreader, sample_office, small_town,
  town_with_measures, wait_past_election_day,
}
import ./precinct_import
import ./precincts
import ./printing { SeenBallot }
import ./proofs { Proof }
import ./records { CandidateDetails, MeasureDetails, Note }
import ./voters
import ./withdrawals

with scenarios

// The two numbers pick which records the step is about, and whether its name is one that's taken.
data Step { kind: Kind, first: u8, second: u8, is_by_chief: Bool = false }

test "whatever the office does, it's refused just when it should be, and ballots follow the rules" (
  steps: [Step; 32],
) {
  set_time_limit(5m)
  play(() => {
    town = if each(false, true) { town_with_measures() } else { small_town() }
    var trial = Trial(town.office)
    for number, step in steps {
      // Random steps seldom print or withdraw, so those are tried for the rest to run into.
      if number is 8 | 16 { trial.take_step(Step { ..step, kind: :print }) }
      if number == 12 { trial.take_step(Step { ..step, kind: :withdraw }) }
      trial.take_step(step)
    }
  })
}

// The edits that bear on measures. Among all the kinds, these seldom meet.
const measure_kinds: [Kind] = [
  :add_measure, :add_countywide_measure, :swap_choices, :change_measure_area, :move_measure,
  :delete_measure, :withdraw_measure, :restore_measure, :move_border, :rename_district,
  :delete_district, :import_sheet, :delete_precinct, :print, :print_as_first_seen,
]

// No contest is there to lock a district or fill a ballot, so the measures have to.
test "the same goes for an election that has only measures" (steps: [(u8, u8, u8); 24]) {
  set_time_limit(5m)
  play(() => {
    town = town_with_measures()
    town.office.publish()
    for contest in town.office.contests() {
      town.office.chief.send(Server.contests.delete(town.office.id, Seen.of(contest)))
    }

    var trial = Trial(town.office)
    for (choice, first, second) in steps {
      trial.take_step(Step {
        kind: measure_kinds[place(choice, measure_kinds.size)],
        first,
        second,
      })
    }
  })
}

// The edits that move precincts in or out of contests, and a few that redo or lock one.
const border_kinds: [Kind] = [
  :add_precinct, :import_sheet, :import_election, :delete_precinct, :delete_precinct, :move_border,
  :move_border, :change_area, :change_area, :renumber_precinct, :move_candidate, :withdraw,
  :undo_withdrawal, :print_as_first_seen,
]

test "the same goes for late changes to the sample's precincts" (steps: [(u8, u8, u8); 12]) {
  set_time_limit(5m)
  play(() => {
    var trial = Trial(sample_office())
    for (choice, first, second) in steps {
      trial.take_step(Step { kind: border_kinds[place(choice, border_kinds.size)], first, second })
    }
  })
}

// Precinct 1 is printed with Ada and without Di, and the water board is on no printed ballot.
// If there are measures, it has the Charter and the withdrawn Bond, and not the withdrawn Levy.
fn partly_printed(has_measures: Bool) -> Trial {
  town = if has_measures { town_with_measures() } else { small_town() }
  town.office.publish()
  _ = town.office.add_contest("Library Board", town.office.add_district("Library", []))
  _ = town.office.add_district("Zoo", town.precincts[..1])
  var trial = Trial(town.office)
  town.office.withdraw(town.council, "Di")
  if has_measures { town.office.withdraw_measure("Levy") }
  town.office.print(["1"])
  if has_measures { town.office.withdraw_measure("Bond") }
  town.office.withdraw(town.mayor, "Ada")
  town.office.withdraw(town.water_board, "Gus")
  trial.now = look_at(town.office)
  trial
}

test "each kind of edit is tried on each record of an election that's partly printed" {
  set_time_limit(5m)
  play(() => {
    // A measure's lock on a district could hide that a contest's is missing, so both are tried.
    var trial = partly_printed(each(false, true))
    trial.take_step(Step {
      kind: Kind.all[each(0..Kind.all.size)],
      first: u8(each(0..4)),
      second: u8(each(0..4)),
    })
  })
}

test "each kind of edit is tried on an election that's over" {
  set_time_limit(5m)
  play(() => {
    var trial = partly_printed(true)
    wait_past_election_day()
    trial.now = look_at(trial.office)
    for kind in Kind.all {
      trial.take_step(Step { kind, first: 2, second: 0, is_by_chief: true })
    }
  })
}

test "each kind of edit is tried on a past election with nothing printed, published or hidden" {
  set_time_limit(5m)
  play(() => {
    town = town_with_measures()
    town.office.withdraw(town.mayor, "Ada")
    town.office.withdraw_measure("Levy")
    if each(true, false) { town.office.publish() }
    var trial = Trial(town.office)
    wait_past_election_day()
    trial.now = look_at(trial.office)
    kind = Kind.all[each(0..Kind.all.size)]
    trial.take_step(Step { kind, first: 0, second: 0, is_by_chief: each(false, true) })
    trial.take_step(Step { kind: :add_candidate, first: 0, second: 0 })
  })
}

// ## Taking a step

// An election as the office sees it. `proofs` goes by precinct id.
pub data Sight {
  model: Model,
  contests: List<ShownContest>,
  measures: List<ShownMeasure>,
  proofs: Map<Text, Proof>,
  newest_line: history.Entry,
}

pub fn look_at(office: Office) -> Sight {
  (chief, id, contests) = (office.chief, office.id, office.contests())
  listed = chief.send(Server.precincts.list(id))
  races = contests.map(contest => Race {
    id: contest.id,
    details: contest.details,
    runners: contest.candidates.map(it => Runner {
      id: it.id,
      details: it.details,
      note: it.withdrawal?.note,
    }),
  })

  measures = office.measures()
  proposals =
    measures.map(it => Proposal { id: it.id, details: it.details, note: it.withdrawal?.note })
  Sight {
    proofs: Map.of(listed, it => (copy it.id, chief.send(Server.proofs.one(id, it.id)))),
    model: Model {
      election: office.election(),
      precincts: listed,
      districts: office.districts(),
      races,
      proposals,
    },
    contests,
    measures,
    newest_line: copy chief.send(Server.history.list(id, none)).entries[0],
  }
}

// `source_id` is another election's, to import from.
data Trial {
  office: Office,
  clerk: TestClient,
  proofreader: TestClient,
  source_id: Text,
  first: Sight,
  now: Sight,
  step_count: Int = 0,
}

fn Trial.new(office: Office) -> Trial {
  source = empty_office()
  precinct = source.add_precinct("90")
  for name in ["WARD", "Parks"] { _ = source.add_district(name, [precinct]) }
  first = look_at(office)
  Trial {
    office,
    clerk: clerk(),
    proofreader: proofreader(),
    source_id: source.id,
    now: copy first,
    first,
  }
}

fn Trial.take_step(edit self, step: Step) {
  @step_count += 1
  before = copy @now
  move = move_for(step, before.model, "new {@step_count}")
  wanted = before.model.after(move) else return

  expect @send(@proofreader, move, wanted).status() == 403
  if move.kind.least is :chief { expect @send(@clerk, move, wanted).status() == 403 }
  is_by_chief = step.is_by_chief or move.kind.least is :chief
  status = @send(if is_by_chief { @office.chief } else { @clerk }, move, wanted).status()
  @now = look_at(@office)

  if wanted.in_words() == before.model.in_words() {
    // An edit that asks for nothing new may be taken or refused.
    expect status < 500 and @now.model == before.model
  } else if @is_allowed(move, before, wanted) {
    expect status == 200 and @now.model.in_words() == wanted.in_words()
    expect @now.newest_line.id != before.newest_line.id
    expect @now.newest_line.who == if is_by_chief { "Chief Clerk" } else { "cleo" }
  } else {
    expect 400 <= status < 500 and @now == before
  }

  check_ballots(before, @now)
  check_what_voters_read(@now)
}

fn Trial.is_allowed(self, move: Move, before: Sight, wanted: Model) -> Bool {
  if move.kind is :print_as_first_seen {
    id = before.model.precincts[move.precinct].id
    if @proof_to_print(move, id).ballot != before.proofs[id].ballot { return false }
  }

  // The sheet's other district column says "Fire" too.
  if move.kind is :import_sheet
      and before.model.districts[move.district].details.name.equals_no_case_ascii("Fire") {
    return false
  }

  before.model.may_become(
    wanted,
    Map.of(before.proofs.values(), it => (copy it.summary.precinct_id, copy it.ballot)),
  )
}

fn Trial.proof_to_print(self, move: Move, precinct_id: Str) -> Proof {
  if move.kind is :print_as_first_seen and @first.proofs.get(precinct_id) is some(proof) {
    return proof
  }

  @now.proofs[precinct_id]
}

fn place(choice: u8, size: Int) -> Int { Int(choice) % max(size, 1) }

fn move_for(step: Step, model: Model, new_name: Str) -> Move {
  var race = place(step.first, model.races.size)
  var runner = place(step.second, model.races.get(race)?.runners.size else 0)

  // Few have withdrawn, so these look for someone who has.
  if step.kind is :reword_notice | :undo_withdrawal {
    var leavers = List<(Int, Int)>()
    for i, it in model.races {
      for j, each_runner in it.runners {
        if each_runner.note is not none { leavers.push((i, j)) }
      }
    }

    (race, runner) = leavers.get(place(step.first, leavers.size)) else (race, runner)
  }

  taken: Text? = match step.kind {
    :add_precinct | :renumber_precinct | :import_sheet => model.precincts.last()?.details.number
    :add_district | :rename_district => model.districts.last()?.details.name
    :add_contest | :add_countywide_contest | :retitle_contest => model.races.first()?.details.title
    :add_candidate | :rename_candidate => model.races.get(race)?.runners.last()?.details.name
    :add_measure | :add_countywide_measure | :relabel_measure =>
      model.proposals.first()?.details.label
    :rename_choice => "No"
    else => none
  }

  Move {
    kind: step.kind,
    precinct: place(step.first, model.precincts.size),
    district: place(step.second, model.districts.size),
    race,
    runner,
    proposal: place(step.first, model.proposals.size),
    name: if (Int(step.first) + step.second) % 4 == 2 and taken is some(name) {
      name.upper_ascii()
    } else {
      new_name
    },
  }
}

// Makes the call that asks for `wanted`.
fn Trial.send(self, who: TestClient, move: Move, wanted: Model) -> Reply {
  (id, model, name) = (@office.id, @now.model, move.name)
  (p, d, c, m) = (move.precinct, move.district, move.race, move.proposal)
  match move.kind {
    :add_precinct => who.post_call(Server.precincts.add(id, precinct_numbered(name)))
    :renumber_precinct | :rename_precinct | :move_polling_place => {
      change = Edit.of(model.precincts[p].details, wanted.precincts[p].details)
      who.post_call(Server.precincts.update(id, model.precincts[p].id, change))
    }
    :delete_precinct => who.post_call(Server.precincts.delete(id, Seen.of(model.precincts[p])))
    :import_sheet => {
      row = "{name}\tArea {name}\t\t\t{model.districts[d].details.name.upper_ascii()}\tFire"
      who.post_call(Server.precinct_import.from_sheet(id, row))
    }
    :import_election => who.post_call(Server.precinct_import.from_election(id, @source_id))
    :add_district =>
      who.post_call(Server.districts.add(id, wanted.districts[model.districts.size].details))
    :rename_district | :move_border => {
      change = Edit.of(model.districts[d].details, wanted.districts[d].details)
      who.post_call(Server.districts.update(id, model.districts[d].id, change))
    }
    :delete_district => who.post_call(Server.districts.delete(id, Seen.of(model.districts[d])))
    :add_contest | :add_countywide_contest =>
      who.post_call(Server.contests.add(id, wanted.races[model.races.size].details))
    :retitle_contest | :add_seat | :change_area => {
      change = Edit.of(model.races[c].details, wanted.races[c].details)
      who.post_call(Server.contests.update(id, model.races[c].id, change))
    }
    :move_contest => who.post_call(Server.contests.move(id, model.races[c].id, none))
    :delete_contest => who.post_call(Server.contests.delete(id, Seen.of(@now.contests[c])))
    :add_candidate =>
      who.post_call(Server.candidates.add(id, model.races[c].id, CandidateDetails { name }))
    :retitle_election | :change_county | :postpone_election => who.post_call(
      Server.elections.update(id, Edit.of(model.election.details, wanted.election.details))
    )
    :publish_or_hide =>
      who.post_call(Server.elections.set_published(id, wanted.election.is_published))
    :print | :print_as_first_seen => {
      precinct_id = model.precincts[p].id
      seen = SeenBallot {
        precinct_id,
        fingerprint: @proof_to_print(move, precinct_id).summary.fingerprint,
      }

      who.post_call(Server.printing.mark_printed(id, Seen.of([seen])))
    }
    :add_measure | :add_countywide_measure =>
      who.post_call(Server.measures.add(id, wanted.proposals[model.proposals.size].details))
    :relabel_measure | :reword_measure | :swap_choices | :rename_choice | :change_measure_area => {
      change = Edit.of(model.proposals[m].details, wanted.proposals[m].details)
      who.post_call(Server.measures.update(id, model.proposals[m].id, change))
    }
    :move_measure => who.post_call(Server.measures.move(id, model.proposals[m].id, none))
    :delete_measure => who.post_call(Server.measures.delete(id, Seen.of(@now.measures[m])))
    :withdraw_measure =>
      who.post_call(Server.measure_withdrawals.record(id, Seen.of(@now.measures[m]), name))
    :reword_measure_notice => {
      change = Edit<Note>.of(model.proposals[m].note else "", name)
      who.post_call(Server.measure_withdrawals.reword(id, model.proposals[m].id, change))
    }
    :restore_measure =>
      who.post_call(Server.measure_withdrawals.undo(id, Seen.of(@now.measures[m])))
    else => send_about_candidate(who, id, @now.contests[c], move)
  }
}

fn send_about_candidate(who: TestClient, id: Str, contest: ShownContest, move: Move) -> Reply {
  candidate = contest.candidates[move.runner]
  match move.kind {
    :rename_candidate => {
      change = Edit.of(candidate.details, CandidateDetails { name: move.name })
      who.post_call(Server.candidates.update(id, contest.id, candidate.id, change))
    }
    :move_candidate =>
      who.post_call(Server.candidates.move(id, contest.id, candidate.id, contest.candidates[0].id))
    :remove_candidate => who.post_call(Server.candidates.remove(id, contest.id, Seen.of(candidate)))
    :withdraw =>
      who.post_call(Server.withdrawals.record(id, contest.id, Seen.of(candidate), move.name))
    :reword_notice => {
      change = Edit<Note>.of(candidate.withdrawal?.note else "", move.name)
      who.post_call(Server.withdrawals.reword(id, contest.id, candidate.id, change))
    }
    else => who.post_call(Server.withdrawals.undo(id, contest.id, Seen.of(candidate)))
  }
}

// ## Checking the rules

pub fn check_ballots(before: Sight, now: Sight) {
  for id, shown in now.proofs {
    paper = shown.ballot
    heading: List<Text> = ["{paper.election}", paper.precinct_number, paper.precinct_name]
    expect heading + paper.sections.map(it => "{it.contest_id} {it.title} {it.area} {it.seats}")
      == now.model.wording(id)
    check_names(shown, now.model.races_in(id))
  }

  for id, shown in before.proofs {
    if shown.summary.printed_at is none { continue }
    expect now.proofs.get(id)?.ballot == shown.ballot
    expect now.proofs.get(id)?.summary.printed_at == shown.summary.printed_at
  }

  check_measures(before, now)
  papers = Map.of(before.proofs.values(), it => (copy it.summary.precinct_id, copy it.ballot))
  for race in now.model.races {
    check_tops(race, before, now)
    check_not_shuffled(race, before, now)
    for id, order in now.model.orders_in(race, before.model, papers) {
      expect race.order_on(now.proofs[id].ballot) == order
    }
  }

  // Adding precincts changes no other ballot or proof code.
  if now.proofs.size > before.proofs.size {
    for id, shown in before.proofs {
      expect now.proofs[id].ballot == shown.ballot and now.proofs[id].summary == shown.summary
    }
  }
}

fn check_measures(before: Sight, now: Sight) {
  printed = before.proofs.values().filter(it => it.summary.printed_at is not none)
  copies = Map.of(printed, it => (copy it.summary.precinct_id, copy it.ballot))
  for id, shown in now.proofs {
    listed = shown.ballot.measures
    expect listed.map(
      it => "{it.id} {it.label}, {it.title} in {it.area}: {it.question} {it.choices}"
    ) == now.model.proposals_on(id, copies)
    struck = now.model.proposals.filter(it => it.note is not none and it.is_on(shown.ballot))
    expect shown.measure_notices.map(it => "{it.label}, {it.title}: {it.note}")
      == struck.map(it => "{it.details.label}, {it.details.title}: {it.note else ""}")
    expect shown.summary.measure_count == listed.size
    expect shown.summary.notice_count == shown.notices.size + struck.size
  }
}

fn check_names(shown: Proof, own: [Race]) {
  var notices = List<Text>()
  for at, race in own {
    expect race.order_on(shown.ballot).filter(id => race.running().has(id)).sorted()
      == race.running().sorted()
    for listed in shown.ballot.sections[at].candidates {
      runner =
        race.runners.first_where(it => it.id == listed.id) else panic("they aren't a candidate")
      expect listed.details == runner.details
      if runner.note is some(note) {
        notices.push("{runner.details.name}, {race.details.title}: {note}")
      }
    }
  }

  expect shown.notices.map(it => "{it.name}, {it.contest}: {it.note}") == notices
  expect notices.is_empty() or shown.summary.printed_at is not none
}

// Whoever is first on a draft is at most one ahead of any rival. Before printing, all are drafts.
// After it, that goes for the drafts that this edit added or redid.
fn check_tops(race: Race, before: Sight, now: Sight) {
  shown = now.proofs.values().filter(it => now.model.covers(race, it.summary.precinct_id))
  var drafts = shown.filter(it => it.summary.printed_at is none)
  if drafts.size < shown.size
      and before.model.races.any(it => it.id == race.id and it.running() == race.running()) {
    drafts.retain(it => {
      before.proofs.get(it.summary.precinct_id).map(was => race.order_on(was.ballot))
        != race.order_on(it.ballot)
    })
  }

  counts = race.running().map(id => shown.count(it => race.order_on(it.ballot).first() == id))
  for at, id in race.running() {
    if drafts.any(it => race.order_on(it.ballot).first() == id) {
      expect counts[at] <= (counts.min() else 0) + 1
    }
  }
}

// A contest keeps its orders unless its precincts, its rivals or their starting order change.
fn check_not_shuffled(race: Race, before: Sight, now: Sight) {
  was = before.model.races.first_where(it => it.id == race.id) else return
  inside = now.proofs.keys().filter(id => now.model.covers(race, id)).sorted()
  if was.running() != race.running()
      or inside != before.proofs.keys().filter(id => before.model.covers(was, id)).sorted() {
    return
  }

  for id in inside {
    expect race.order_on(now.proofs[id].ballot) == race.order_on(before.proofs[id].ballot)
  }
}

fn check_what_voters_read(now: Sight) {
  (voter, id) = (anonymous(), now.model.election.id)
  if not now.model.election.is_published {
    expect voter.send(Server.voters.directory(none)) is none
    return
  }

  listed = voter.send(Server.voters.directory(id))?.precincts else []
  expect listed.map(it => (copy it.id, copy it.details))
    == now.model.precincts.map(it => (copy it.id, copy it.details))
  for precinct in listed {
    (sample, shown) =
      (voter.send(Server.voters.sample_ballot(id, precinct.id)), now.proofs[precinct.id])
    expect sample.ballot == shown.ballot and sample.notices == shown.notices
    expect sample.measure_notices == shown.measure_notices
    expect sample.is_printed == (shown.summary.printed_at is not none)
    expect precinct.notice_count == shown.notices.size + shown.measure_notices.size
  }
}
