// An election's contests, in the order that ballots list them.
import icons { Icon }
import extra/sortable { Sortable }
import ../../share/ordering
import ../../src/contests { ShownContest }
import ../../src/districts
import ../../src/elections
import ./contest_forms { NewContest }
import ./election_layout { ElectionLayout }

view ContestsScreen(election_id: Text) at "/office/{election_id}/contests" in ElectionLayout {
  live desk = await Server.elections.desk(election_id)
  live contests = await Server.contests.list(election_id)
  live districts = await Server.districts.list(election_id)
  var is_adding = false

  <header>
    <hgroup>
      <h2>"Contests"</h2>
      <p>
        "Each ballot lists its own contests in this order. A contest is locked once it's on a printed ballot."
      </p>
    </hgroup>
    if @desk.may_enter {
      <button class="primary" on.click={@is_adding = true}>
        <Icon name={icons.plus}/>"New contest"
      </button>
    }
  </header>
  if @contests.is_empty() {
    <p class="empty">"There are no contests yet."</p>
  } else if @desk.may_enter {
    <SortableContests election_id={election_id} contests={@contests}/>
  } else {
    <ul class="list">
      for contest in @contests {
        <li><ContestRow election_id={election_id} contest={contest}/></li>
      }
    </ul>
  }
  if @is_adding {
    <NewContest election_id={election_id} districts={@districts} on.close={@is_adding = false}/>
  }
}

view SortableContests(election_id: Str, contests: List<ShownContest>) {
  // A row stays where it was dropped while that's being saved.
  live arranged = if Server.contests.move.pending.last() is some(call) {
    ordering.moved(contests, call.args.id, call.args.before, it => it.id) else contests
  } else {
    contests
  }

  <Sortable
    items={@arranged}
    id={contest => contest.id}
    name={contest => contest.details.title}
    label="Contests"
    by_handle_only={true}
    on.move={Server.contests.move(election_id, value.id, value.before)}
  >
    view row(contest) {
      <ContestRow election_id={election_id} contest={contest}/>
    }
  </Sortable>
}

view ContestRow(election_id: Str, contest: ShownContest) {
  <div class="entry">
    <div>
      <a href="/office/{election_id}/contests/{contest.id}">{contest.details.title}</a>
      <small class="under">{summary_of(contest)}</small>
    </div>
    if contest.is_in_print {
      <span class="badge"><Icon name={icons.lock}/>"Locked"</span>
    }
    if withdrawn_count(contest) > 0 {
      <span class="badge warning">"{withdrawn_count(contest)} withdrawn"</span>
    }
    <span class="badge" class.warning={running_count(contest) == 0}>
      "{running_count(contest)} running"
    </span>
  </div>
}

pub fn summary_of(contest: ShownContest) -> Text {
  precincts = contest.precinct_count.with_noun("precinct", "precincts")
  "{contest.area} · {precincts} · {contest.details.seats.with_noun("seat", "seats")}"
}

pub fn running_count(contest: ShownContest) -> Int {
  contest.candidates.count(it => it.withdrawal is none)
}

pub fn withdrawn_count(contest: ShownContest) -> Int {
  contest.candidates.size - running_count(contest)
}
