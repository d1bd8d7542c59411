// A plain model of an election, written from its rules: what each edit does, and which are allowed.
// It shares no code with the server, so that one slip can't get past both.
import ./ballot { Ballot }
import ./districts { DistrictDetails, ShownDistrict }
import ./elections { ShownElection }
import ./office { day, measure_labeled, precinct_numbered }
import ./precincts { ShownPrecinct }
import ./records { CandidateDetails, ContestDetails, MeasureDetails, Name }
import ./roles { Role }

// `note` is none unless they've withdrawn.
pub data Runner { id: Int, details: CandidateDetails, note: Text? = none }
pub data Race { id: Text, details: ContestDetails, runners: List<Runner> = [] }

// A measure. `note` is none unless it's withdrawn.
pub data Proposal { id: Text, details: MeasureDetails, note: Text? = none }

pub data Model {
  election: ShownElection,
  precincts: List<ShownPrecinct>,
  districts: List<ShownDistrict>,
  races: List<Race>,
  proposals: List<Proposal>,
}

// Each kind of edit, and the lowest role that may make it.
pub table Kind           | least: Role {
  add_precinct           | :clerk
  renumber_precinct      | :clerk
  rename_precinct        | :clerk
  move_polling_place     | :clerk
  delete_precinct        | :clerk
  import_sheet           | :clerk
  import_election        | :clerk
  add_district           | :clerk
  rename_district        | :clerk
  move_border            | :clerk
  delete_district        | :clerk
  add_contest            | :clerk
  add_countywide_contest | :clerk
  retitle_contest        | :clerk
  add_seat               | :clerk
  change_area            | :clerk
  move_contest           | :clerk
  delete_contest         | :clerk
  add_candidate          | :clerk
  rename_candidate       | :clerk
  move_candidate         | :clerk
  remove_candidate       | :clerk
  add_measure            | :clerk
  add_countywide_measure | :clerk
  relabel_measure        | :clerk
  reword_measure         | :clerk
  swap_choices           | :clerk
  rename_choice          | :clerk
  change_measure_area    | :clerk
  move_measure           | :clerk
  delete_measure         | :clerk
  retitle_election       | :clerk
  change_county          | :clerk
  postpone_election      | :clerk
  publish_or_hide        | :chief
  print                  | :chief
  print_as_first_seen    | :chief
  withdraw               | :chief
  reword_notice          | :chief
  undo_withdrawal        | :chief
  withdraw_measure       | :chief
  reword_measure_notice  | :chief
  restore_measure        | :chief
}

// The numbers are places in the model's lists. `name` is for whatever is added or renamed.
pub data Move {
  kind: Kind,
  precinct: Int,
  district: Int,
  race: Int,
  runner: Int,
  proposal: Int,
  name: Name,
}

// ## What an edit does

// Returns the election as this would leave it, or none if there's no record for it to act on.
pub fn Model.after(self, move: Move) -> Model? {
  var next = copy self
  (precinct, district, race) =
    (@precincts.get(move.precinct), @districts.get(move.district), @races.get(move.race))
  runner = race?.runners.get(move.runner)
  name = move.name
  match move.kind {
    :add_precinct => next.add_precinct(name, [])
    :import_sheet => next.add_precinct(name, [(try district).details.name.upper_ascii(), "Fire"])
    :import_election => next.add_precinct("90", ["WARD", "Parks"])
    :add_district => next.districts.push(ShownDistrict {
      id: "new",
      details: DistrictDetails { name, precincts: [(try precinct).id] },
    })
    :add_contest => next.races.push(Race {
      id: "new",
      details: ContestDetails { title: name, district_id: (try district).id },
    })
    :add_countywide_contest =>
      next.races.push(Race { id: "new", details: ContestDetails { title: name } })
    :retitle_election => next.election.details.title = name
    :change_county => next.election.details.jurisdiction = name
    :postpone_election => {
      next.election.details.date = day("2027-04-06")
      next.election.is_over = false
    }
    :publish_or_hide => next.election.is_published = not @election.is_published
    :renumber_precinct | :rename_precinct | :move_polling_place | :delete_precinct | :print
        | :print_as_first_seen => {
      _ = try precinct
      next.edit_precinct(move)
    }
    :rename_district | :delete_district | :move_border => {
      _ = (try district, try precinct)
      next.edit_district(move)
    }
    :retitle_contest | :add_seat | :change_area | :move_contest | :delete_contest
        | :add_candidate => {
      _ = try race
      next.edit_race(move, district?.id)
    }
    :rename_candidate | :move_candidate | :remove_candidate | :withdraw | :reword_notice
        | :undo_withdrawal => {
      _ = try runner
      edit_runner(edit next.races[move.race].runners, move)
    }
    :add_measure =>
      next.proposals.push(Proposal { id: "new", details: measure_labeled(name, (try district).id) })
    :add_countywide_measure =>
      next.proposals.push(Proposal { id: "new", details: measure_labeled(name) })
    :relabel_measure | :reword_measure | :swap_choices | :rename_choice | :change_measure_area
        | :move_measure | :delete_measure | :withdraw_measure | :reword_measure_notice
        | :restore_measure => {
      _ = try @proposals.get(move.proposal)
      edit_proposal(edit next.proposals, move, district?.id)
    }
  }

  next
}

// It joins the districts that have these names, whatever their case. Any that's missing is added.
fn Model.add_precinct(edit self, number: Str, districts: [Text]) {
  @precincts.push(ShownPrecinct {
    id: "new",
    details: precinct_numbered(number),
    is_printed: false,
  })

  for name in districts {
    if not @districts.any(it => it.details.name.equals_no_case_ascii(name)) {
      @districts.push(ShownDistrict { id: name, details: DistrictDetails { name } })
    }

    for edit district in @districts {
      if district.details.name.equals_no_case_ascii(name)
          and not district.details.precincts.has("new") {
        district.details.precincts.push("new")
      }
    }
  }
}

fn Model.edit_precinct(edit self, move: Move) {
  match move.kind {
    :renumber_precinct => @precincts[move.precinct].details.number = move.name
    :rename_precinct => @precincts[move.precinct].details.name = move.name
    :move_polling_place => @precincts[move.precinct].details.polling_place = move.name
    :delete_precinct => {
      gone = @precincts.remove(move.precinct)
      for edit district in @districts { district.details.precincts.retain(id => id != gone.id) }
    }
    else => @precincts[move.precinct].is_printed = true
  }
}

fn Model.edit_district(edit self, move: Move) {
  match move.kind {
    :rename_district => @districts[move.district].details.name = move.name
    :delete_district => _ = @districts.remove(move.district)
    else => {
      id = copy @precincts[move.precinct].id
      edit inside = @districts[move.district].details.precincts
      if inside.has(id) { inside.retain(it => it != id) } else { inside.push(id) }
    }
  }
}

fn Model.edit_race(edit self, move: Move, district_id: Text?) {
  match move.kind {
    :retitle_contest => @races[move.race].details.title = move.name
    :add_seat => @races[move.race].details.seats += 1
    :change_area => {
      edit details = @races[move.race].details
      details.district_id = if details.district_id == district_id { none } else { district_id }
    }
    :move_contest => {
      moved = @races.remove(move.race)
      @races.push(moved)
    }
    :delete_contest => _ = @races.remove(move.race)
    else => @races[move.race].runners.push(Runner {
      id: 0,
      details: CandidateDetails { name: move.name },
    })
  }
}

fn edit_runner(edit runners: List<Runner>, move: Move) {
  at = move.runner
  match move.kind {
    :rename_candidate => runners[at].details.name = move.name
    :remove_candidate => _ = runners.remove(at)
    :move_candidate => {
      moved = runners.remove(at)
      runners.insert(0, moved)
    }
    :withdraw => if runners[at].note is none { runners[at].note = move.name }
    :reword_notice => if runners[at].note is not none { runners[at].note = move.name }
    else => runners[at].note = none
  }
}

fn edit_proposal(edit proposals: List<Proposal>, move: Move, district_id: Text?) {
  at = move.proposal
  was = copy proposals[at].details
  match move.kind {
    :relabel_measure => proposals[at].details.label = move.name
    :reword_measure => proposals[at].details = MeasureDetails {
      ..was,
      title: move.name,
      question: "Why\n{move.name}?",
    }
    :swap_choices => proposals[at].details.choices = was.choices.reversed()
    :rename_choice => proposals[at].details.choices = [move.name, was.choices[1]]
    :change_measure_area => proposals[at].details.district_id = if was.district_id == district_id {
      none
    } else {
      district_id
    }
    :move_measure => {
      moved = proposals.remove(at)
      proposals.push(moved)
    }
    :delete_measure => _ = proposals.remove(at)
    :withdraw_measure => if proposals[at].note is none { proposals[at].note = move.name }
    :reword_measure_notice => if proposals[at].note is not none { proposals[at].note = move.name }
    else => proposals[at].note = none
  }
}

// All that's entered, without the ids, since the model can't know a new one.
pub fn Model.in_words(self) -> List<Text> {
  precincts = @precincts.map(it => "{it.details}, printed: {it.is_printed}")
  districts = @districts.map(district => {
    inside = district.details.precincts.map(id => @precinct(id)?.details.number else "missing")
    "{district.details.name}: {inside.sorted()}"
  })

  races = @races.map(race => {
    runners = race.runners.map(it => "{it.details} {it.note else "is running"}")
    "{race.details.title} in {@area_of(race)}, {race.details.seats} seats: {runners}"
  })

  proposals = @proposals.map(it => "{@words_of(it)} {it.note else "stands"}")
  precincts.sorted() + districts.sorted() + races + proposals + ["{@election}"]
}

// ## Which edits are allowed

// `papers` has the ballots before the edit, by precinct id.
pub fn Model.may_become(self, next: Model, papers: Map<Text, Ballot>) -> Bool {
  if @election.is_over
      and (next.precincts, next.districts, next.races, next.proposals)
        != (@precincts, @districts, @races, @proposals) {
    return false
  }

  if @election.is_over and @election.is_published and next.election.details != @election.details {
    return false
  }

  printed = @precincts.filter(it => it.is_printed)
  copies = Map.of(printed, it => (copy it.id, copy papers[it.id]))
  next.is_consistent()
    and next.precincts.filter(it => it.is_printed).all(it => {
      next.races_in(it.id).size + next.proposals_on(it.id, copies).size > 0
    })
    and printed.all(it => next.proposals_on(it.id, copies) == @proposals_on(it.id, copies))
    and @proposals.all(proposal => {
      is_locked = proposal.note is not none or copies.any((_, paper) => proposal.is_on(paper))
      not is_locked
        or next.proposals.any(it => it.id == proposal.id and it.details == proposal.details)
    })
    and printed.all(it => next.wording(it.id) == @wording(it.id))
    and @races.all(race => {
      own_papers = printed.filter(it => @covers(race, it.id)).filter_map(it => papers.get(it.id))
      race.may_become(next.races.first_where(it => it.id == race.id), own_papers)
    })
}

fn Model.is_consistent(self) -> Bool {
  are_unique(@precincts.map(it => Text(it.details.number)))
    and are_unique(@districts.map(it => Text(it.details.name)))
    and are_unique(@races.map(it => "{it.details.title} in {it.details.district_id else "all"}"))
    and @races.all(race => are_unique(race.runners.map(it => Text(it.details.name))))
    and @races.all(race => @area_of(race) != "missing")
    and are_unique(@proposals.map(it => Text(it.details.label)))
    and @proposals.all(proposal => are_unique(proposal.details.choices.map(it => Text(it))))
    and @proposals.all(proposal => @area_named(proposal.details.district_id) != "missing")
}

fn are_unique(names: [Text]) -> Bool {
  Set.of(names.map(it => it.lower_ascii())).size == names.size
}

// `printed` has this contest's printed ballots, and `next` is none if it's deleted.
fn Race.may_become(self, next: Race?, printed: [Ballot]) -> Bool {
  if not printed.is_empty() and next.map(it => it.entry()) != @entry() { return false }
  @runners.filter(it => it.note is not none).all(leaver => {
    now = next?.runners.first_where(it => it.id == leaver.id) else return false
    now.details == leaver.details
      and (now.note is not none or printed.all(paper => @order_on(paper).has(leaver.id)))
  })
}

// What clerks enter about a contest, which leaves out its withdrawals.
fn Race.entry(self) -> Race {
  Race { ..copy self, runners: @runners.map(it => Runner { ..copy it, note: none }) }
}

// ## The order of the names

// A contest's order in each of its precincts. `before` and `papers` are from before the edit.
pub fn Model.orders_in(
  self,
  race: Race,
  before: Model,
  papers: Map<Text, Ballot>,
) -> Map<Text, List<Int>> {
  (running, inside) = (race.running(), @precincts.filter(it => @covers(race, it.id)))
  was = before.races.first_where(it => it.id == race.id)
  var orders = Map<Text, List<Int>>()
  for it in inside {
    if papers.has(it.id)
        and was is some(earlier)
        and before.covers(earlier, it.id)
        and (it.is_printed or earlier.running() == running) {
      orders[it.id] = race.order_on(papers[it.id])
    }
  }

  for it in inside {
    if not orders.has(it.id) { orders[it.id] = order_on_joining(running, orders) }
  }

  while not inside.any(it => it.is_printed)
      and running.max_by(id => times_first(orders, id)) is some(ahead)
      and running.any(id => times_first(orders, id) + 1 < times_first(orders, ahead)) {
    most = times_first(orders, ahead)
    last = inside.filter(it => times_first(orders, orders[it.id][0]) == most).reversed()[0].id
    _ = orders.swap_remove(last)
    orders[last] = order_on_joining(running, orders)
  }

  orders
}

fn order_on_joining(running: [Int], others: Map<Text, List<Int>>) -> List<Int> {
  var order: List<Int> = running
  while running.any(id => times_first(others, id) < times_first(others, order[0])) {
    passed = order.remove(0)
    order.push(passed)
  }

  order
}

fn times_first(orders: Map<Text, List<Int>>, id: Int) -> Int {
  orders.count((_, order) => order.first() == id)
}

// ## Reading the model

// All that's on a precinct's ballot, apart from the candidates.
pub fn Model.wording(self, precinct_id: Str) -> List<Text> {
  precinct = @precinct(precinct_id) else return []
  heading: List<Text> = ["{@election.details}", precinct.details.number, precinct.details.name]
  heading + @races_in(precinct_id)
    .map(it => "{it.id} {it.details.title} {@area_of(it)} {it.details.seats}")
}

// The measures that a precinct's ballot should have, in words. `copies` has the printed ballots.
pub fn Model.proposals_on(self, precinct_id: Str, copies: Map<Text, Ballot>) -> List<Text> {
  @proposals
    .filter(it => @is_inside(it.details.district_id, precinct_id))
    .filter(it => it.note is none or (copies.get(precinct_id) is some(paper) and it.is_on(paper)))
    .map(it => "{it.id} {@words_of(it)}")
}

fn Model.words_of(self, proposal: Proposal) -> Text {
  MeasureDetails { label, title, question, choices, district_id } = proposal.details
  "{label}, {title} in {@area_named(district_id)}: {question} {choices}"
}

pub fn Proposal.is_on(self, paper: Ballot) -> Bool { paper.measures.any(it => it.id == @id) }

pub fn Model.races_in(self, precinct_id: Str) -> List<Race> {
  @races.filter(race => @covers(race, precinct_id))
}

pub fn Model.covers(self, race: Race, precinct_id: Str) -> Bool {
  @is_inside(race.details.district_id, precinct_id)
}

fn Model.is_inside(self, district_id: Text?, precinct_id: Str) -> Bool {
  id = district_id else return true
  @districts.first_where(it => it.id == id)?.details.precincts.has(precinct_id) else false
}

pub fn Model.area_of(self, race: Race) -> Text { @area_named(race.details.district_id) }

fn Model.area_named(self, district_id: Text?) -> Text {
  id = district_id else return @election.details.jurisdiction
  @districts.first_where(it => it.id == id)?.details.name else "missing"
}

fn Model.precinct(self, id: Str) -> ShownPrecinct? { @precincts.first_where(it => it.id == id) }

pub fn Race.running(self) -> List<Int> { @runners.filter(it => it.note is none).map(it => it.id) }

// The ids of this contest's names on a ballot, from the top.
pub fn Race.order_on(self, paper: Ballot) -> List<Int> {
  paper.sections
    .filter(it => it.contest_id == @id)
    .flat_map(section => section.candidates.map(it => it.id))
}
