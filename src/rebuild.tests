// The brief's rules, checked from outside while the office makes edits in any order, or all at
// once.
import calls { Edit, Seen }
import tasks
import server/scenarios { Reply }
import ./ballot { Ballot }
import ./candidates
import ./contests { ShownContest }
import ./districts
import ./main { play }
import ./office { Town, clerk, precinct_numbered, small_town }
import ./precincts
import ./proofs { Proof }
import ./records { CandidateDetails, ContestDetails }
import ./withdrawals

with scenarios

type Kind =
  | add_precinct
  | delete_precinct
  | move_border
  | add_contest
  | move_contest
  | add_candidate
  | remove_candidate
  | print
  | withdraw
  | undo_withdrawal

// The two numbers pick which records the step is about.
data Step { kind: Kind, first: u8, second: u8 }

test "whatever the office does, every ballot follows the rules" (steps: [Step; 16]) {
  set_time_limit(5m)
  play(() => {
    town = small_town()
    var printed = Map<Text, Ballot>()
    for number, step in steps {
      // Random steps seldom print, so one is tried halfway, for the rest to run into.
      if number == 8 { _ = try_step(town, Step { ..step, kind: :print }, "") }
      if try_step(town, step, "new {number}") is some(reply) { expect reply.status() < 500 }
      check_ballots(town, edit printed)
    }
  })
}

test "if a clerk adds a name just as the chief prints, exactly one of them succeeds" {
  play(() => {
    (town, cleo) = (small_town(), clerk())
    printing = town.printing(["1"])
    adding = Server.candidates.add(town.office.id, town.mayor, CandidateDetails { name: "Late" })
    simulate(only: [], () => {
      replies = tasks.map_index(2, i => if i == 0 {
        town.office.chief.post_call(printing)
      } else {
        cleo.post_call(adding)
      })

      expect replies.count(reply => reply.status() == 200) == 1
      expect town.ballot("1").contains("Late") == (town.proof_of("1").summary.printed_at is none)
    })
  })
}

test "a withdrawal is saved whole and once, even if the server crashes or its disk fails" {
  play(() => {
    town = small_town()
    town.print(["2"])
    var printed = Map<Text, Ballot>()
    check_ballots(town, edit printed)
    (same_call, withdrawing) =
      (town.office.chief.with_header("idempotency-key", "k"), town.withdrawing(town.mayor, "Ada"))
    _ = simulate(() => same_call.post_call(withdrawing))
    same_call.send(withdrawing)
    expect town.proof_of("2").notices.size == 1
    check_ballots(town, edit printed)
  })
}

// ## Taking a step

fn pick<T: Owned + Copy>(items: [T], choice: u8) -> T? {
  if items.is_empty() { none } else { items[Int(choice) % items.size] }
}

// Returns none if there's no record for the step to act on.
fn try_step(town: Town, step: Step, name: Str) -> Reply? {
  (chief, id) = (town.office.chief, town.office.id)
  precinct = pick(chief.send(Server.precincts.list(id)), step.first)
  district = try pick(town.office.districts(), step.second)
  contest = try pick(town.office.contests(), step.first)
  candidate = pick(contest.candidates, step.second)
  match step.kind {
    :add_precinct => chief.post_call(Server.precincts.add(id, precinct_numbered(name)))
    :delete_precinct => chief.post_call(Server.precincts.delete(id, Seen.of(try precinct)))
    :move_border => {
      var moved = copy district.details
      toggle(edit moved.precincts, (try precinct).id)
      chief.post_call(Server.districts.update(id, district.id, Edit.of(district.details, moved)))
    }
    :add_contest => chief.post_call(Server.contests.add(id, ContestDetails {
      title: name,
      district_id: district.id,
    }))
    :move_contest => chief.post_call(Server.contests.move(id, contest.id, none))
    :add_candidate =>
      chief.post_call(Server.candidates.add(id, contest.id, CandidateDetails { name }))
    :remove_candidate =>
      chief.post_call(Server.candidates.remove(id, contest.id, Seen.of(try candidate)))
    :print => chief.post_call(town.printing([(try precinct).details.number]))
    :withdraw =>
      chief.post_call(Server.withdrawals.record(id, contest.id, Seen.of(try candidate), ""))
    :undo_withdrawal => {
      gone = try pick(contest.candidates.filter(it => it.withdrawal is not none), step.second)
      chief.post_call(Server.withdrawals.undo(id, contest.id, Seen.of(gone)))
    }
  }
}

fn toggle(edit ids: List<Text>, id: Str) {
  if ids.has(id) { ids.retain(it => it != id) } else { ids.push(id) }
}

// ## Checking the rules

// `printed` has each printed ballot as it was first seen.
fn check_ballots(town: Town, edit printed: Map<Text, Ballot>) {
  (chief, id) = (town.office.chief, town.office.id)
  (all_contests, all_districts) = (town.office.contests(), town.office.districts())
  shown =
    chief.send(Server.proofs.list(id)).map(it => chief.send(Server.proofs.one(id, it.precinct_id)))
  for one in shown {
    precinct_id = one.summary.precinct_id
    inside = all_districts.filter(it => it.details.precincts.has(precinct_id)).map(it => copy it.id)
    own = all_contests.filter(
      it => it.details.district_id.map(district => inside.has(district)) else true
    )
    expect one.ballot.sections.map(it => copy it.contest_id) == own.map(it => copy it.id)
    check_names(one, own)
    if one.summary.printed_at is not none { _ = printed.get_or_insert(precinct_id, one.ballot) }
  }

  for precinct_id, first_seen in printed {
    expect shown.first_where(it => it.summary.precinct_id == precinct_id)?.ballot == first_seen
  }

  for contest in all_contests { check_tops(contest, shown) }
}

fn check_names(shown: Proof, own: [ShownContest]) {
  var withdrawn = List<Text>()
  for at, contest in own {
    listed = shown.ballot.sections[at].candidates.map(it => copy it.details.name)
    running = running_in(contest)
    expect listed.filter(name => running.has(name)).sorted() == running.sorted()
    withdrawn.extend(listed.filter(name => not running.has(name)))
  }

  expect shown.notices.map(it => copy it.name) == withdrawn
  expect withdrawn.is_empty() or shown.summary.printed_at is not none
}

fn check_tops(contest: ShownContest, shown: [Proof]) {
  if contest.is_in_print { return }
  sections =
    shown.flat_map(it => it.ballot.sections.filter(section => section.contest_id == contest.id))
  counts =
    running_in(contest).map(name => sections.count(it => it.candidates[0].details.name == name))
  expect (counts.max() else 0) - (counts.min() else 0) <= 1
}

fn running_in(contest: ShownContest) -> List<Text> {
  contest.candidates.filter(it => it.withdrawal is none).map(it => copy it.details.name)
}
