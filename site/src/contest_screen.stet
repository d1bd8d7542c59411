// One contest, with its candidates and their rotation.
import calls
import icons { Icon }
import router
import widgets/dialog
import ../../src/contests { ShownContest }
import ../../src/districts
import ../../src/elections
import ../../src/fairness
import ./candidate_list { CandidateList, may_change }
import ./contest_forms { ContestEditor }
import ./contests_screen { summary_of }
import ./election_layout { ElectionLayout }
import ./rotation_views { OrderTable, TopPositions }

view ContestScreen(
  election_id: Text,
  id: Text,
) at "/office/{election_id}/contests/{id}" in ElectionLayout {
  live desk = await Server.elections.desk(election_id)
  live contest = await Server.contests.one(election_id, id)
  live districts = await Server.districts.list(election_id)
  live fairness = await Server.fairness.of_contest(election_id, id)
  var is_editing = false

  <title>{@contest.details.title}</title>
  <header>
    <hgroup><h2>{@contest.details.title}</h2><p>{summary_of(@contest)}</p></hgroup>
    if may_change(@desk, @contest) {
      <div class="row">
        <button class="ghost" on.click={@is_editing = true}>
          <Icon name={icons.pencil}/>"Edit contest"
        </button>
        <DeleteButton election_id={election_id} contest={@contest}/>
      </div>
    }
  </header>
  if @contest.is_in_print {
    <p class="alert">
      <Icon name={icons.lock}/>
      "This contest is on a printed ballot, so it can't be edited. A candidate can still withdraw."
    </p>
  }
  <div class="columns">
    <section>
      <hgroup><h3>"Candidates"</h3><p>"Each ballot goes round this starting order."</p></hgroup>
      <CandidateList desk={@desk} contest={@contest}/>
    </section>
    <section>
      <hgroup><h3>"Top positions"</h3><p>"How many ballots list each candidate first."</p></hgroup>
      <TopPositions fairness={@fairness}/>
    </section>
  </div>
  <h3>"The order in each precinct"</h3>
  <OrderTable orders={@fairness.orders}/>
  if @is_editing {
    <ContestEditor
      election_id={election_id}
      contest={@contest}
      districts={@districts}
      on.close={@is_editing = false}
    />
  }
}

view DeleteButton(election_id: Str, contest: ShownContest) {
  live decision = calls.deciding_on(contest)

  fn delete() {
    title = "Delete the contest for {contest.details.title}?"
    detail = "It comes off every ballot, along with its candidates."
    if await dialog.confirm(title, detail, accept: "Delete", is_destructive: true) {
      await Server.contests.delete(election_id, @decision.seen)
      router.replace("/office/{election_id}/contests")
    }
  }

  <button class="ghost" on.click={await delete()}>
    <Icon name={icons.trash_2}/>"Delete contest"
  </button>
}
