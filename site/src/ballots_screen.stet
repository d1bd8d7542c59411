// An election's first screen, which lists its ballots and says what still needs attention.
import ../../src/contests { ShownContest }
import ../../src/elections
import ../../src/measures { ShownMeasure }
import ../../src/proofs { BallotSummary }
import ./ballot_table { BallotTable }
import ./contests_screen { running_count, withdrawn_count }
import ./election_layout { ElectionLayout }

view BallotsScreen(election_id: Text) at "/office/{election_id}" in ElectionLayout {
  live desk = await Server.elections.desk(election_id)
  live ballots = await Server.proofs.list(election_id)
  live contests = await Server.contests.list(election_id)
  live measures = await Server.measures.list(election_id)

  if @ballots.is_empty() or (@contests.is_empty() and @measures.is_empty()) {
    <FirstSteps election_id={election_id}/>
  } else {
    <Totals ballots={@ballots} contests={@contests} measures={@measures}/>
    if not @desk.election.is_published and @ballots.any(it => it.printed_at is not none) {
      <p class="alert warning">
        "Voters won't see these ballots or their notices until the election is published."
      </p>
    }
    <Warnings
      election_id={election_id}
      ballots={@ballots}
      contests={@contests}
      measures={@measures}
    />
    <BallotTable election_id={election_id} ballots={@ballots} may_print={@desk.may_print}/>
  }
}

view FirstSteps(election_id: Str) {
  <hgroup><h2>"No ballots yet"</h2><p>"They're built for you from three lists."</p></hgroup>
  <ol class="tiles">
    <li>
      <a class="card tile" href="/office/{election_id}/precincts">
        <h3>"1. Enter the precincts"</h3>
        <p class="muted">"Type them, paste them from a spreadsheet, or copy another election's."</p>
      </a>
    </li>
    <li>
      <a class="card tile" href="/office/{election_id}/districts">
        <h3>"2. Group them into districts"</h3>
        <p class="muted">"Council, school and water districts may all have different borders."</p>
      </a>
    </li>
    <li>
      <a class="card tile" href="/office/{election_id}/contests">
        <h3>"3. Add the contests"</h3>
        <p class="muted">
          "Say who votes in each, and who is running. A question for voters goes under Measures."
        </p>
      </a>
    </li>
  </ol>
}

view Totals(
  ballots: List<BallotSummary>,
  contests: List<ShownContest>,
  measures: List<ShownMeasure>,
) {
  live withdrawals =
    contests.sum(it => withdrawn_count(it)) + measures.count(it => it.withdrawal is not none)

  <dl class="stats">
    <div>
      <dt>"Ballots printed"</dt>
      <dd>"{ballots.count(it => it.printed_at is not none)} of {ballots.size}"</dd>
    </div>
    <div><dt>"Contests"</dt><dd>"{contests.size}"</dd></div>
    <div><dt>"Measures"</dt><dd>"{measures.size}"</dd></div>
    <div><dt>"Candidates running"</dt><dd>"{contests.sum(it => running_count(it))}"</dd></div>
    <div><dt>"Withdrawals"</dt><dd>"{@withdrawals}"</dd></div>
  </dl>
}

view Warnings(
  election_id: Str,
  ballots: List<BallotSummary>,
  contests: List<ShownContest>,
  measures: List<ShownMeasure>,
) {
  live blank =
    ballots.filter(it => it.contest_count + it.measure_count == 0).map(it => copy it.number)

  for contest in contests {
    problem = problem_with(contest) else continue
    <p class="alert warning">
      <span>
        <a href="/office/{election_id}/contests/{contest.id}">
          "{contest.details.title} ({contest.area})"
        </a>
        " {problem}"
      </span>
    </p>
  }
  for measure in measures if measure.precinct_count == 0 {
    <p class="alert warning">
      <span>
        <a href="/office/{election_id}/measures">"{measure.details.label} ({measure.area})"</a>
        " covers no precincts, so it's on no ballot."
      </span>
    </p>
  }
  if not @blank.is_empty() {
    <p class="alert warning">
      "These precincts have no contests or measures: {@blank.join(", ")}."
    </p>
  }
}

fn problem_with(contest: ShownContest) -> Str? {
  if contest.precinct_count == 0 { return "covers no precincts, so it's on no ballot." }
  if running_count(contest) == 0 { return "has nobody running." }
  none
}
