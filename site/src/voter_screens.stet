// What voters see: a search for their precinct, and then its sample ballot.
import icons { Icon }
import locale
import ../../src/elections { ShownElection }
import ../../src/voters { Directory, ListedPrecinct }
import ./ballot_paper { BallotWithNotices }
import ./layout { Brand, Layout }
import ./precinct_search

view VoterLayout(children: view()) in Layout {
  <div class="shell">
    <header>
      <Brand href="/"/>
      <div class="row end"><a class="button ghost small" href="/office">"Clerk's office"</a></div>
    </header>
    <main class="flow">children()</main>
  </div>
}

view FindBallot(election: Text? = none, edit search: Text = "") at "/" in VoterLayout {
  live found = await Server.voters.directory(election)

  <title>"Find your sample ballot"</title>
  if @found is some(directory) {
    <Search election={directory.election} search={edit @search}/>
    <Precincts directory={directory} search={@search}/>
    if not directory.others.is_empty() { <OtherElections elections={directory.others}/> }
  } else {
    <div class="hero">
      <h1>"What's on your ballot?"</h1>
      <p>"No election has been published yet. Please come back closer to election day."</p>
    </div>
  }
}

view Search(election: ShownElection, edit search: Text) {
  live details = election.details

  <div class="hero">
    <p class="eyebrow">"{@details.jurisdiction} · {@details.title}"</p>
    <h1>"What's on your ballot?"</h1>
    <p>
      "Election day {if election.is_over { "was" } else { "is" }} {locale.date(@details.date, :full)}. "
      "Even neighbors can vote in different contests, so look up your own precinct."
    </p>
    <input
      type="search"
      aria-label="Search for your precinct"
      placeholder="Precinct, neighborhood or street"
      value={edit @search}
    />
  </div>
}

view Precincts(directory: Directory, search: Str) {
  live matching = precinct_search.matching(directory.precincts, search)

  if @matching.is_empty() {
    <p class="empty" role="status">
      "No precinct matches. Try just your street's name, or the precinct on your voter card."
    </p>
  }
  <ul class="tiles">
    for precinct in @matching {
      <PrecinctTile election_id={directory.election.id} precinct={precinct}/>
    }
  </ul>
}

view PrecinctTile(election_id: Str, precinct: ListedPrecinct) {
  live details = precinct.details

  <li>
    <a class="card tile" href="/ballots/{election_id}/{precinct.id}">
      <p class="row">
        <span class="eyebrow">"Precinct {@details.number}"</span>
        if precinct.notice_count > 0 {
          <span class="badge warning end">
            {precinct.notice_count.with_noun("notice", "notices")}
          </span>
        }
      </p>
      <h2>{@details.name}</h2>
      if not @details.streets.is_blank() { <p class="muted streets">{@details.streets}</p> }
    </a>
  </li>
}

view OtherElections(elections: List<ShownElection>) {
  <section>
    <h2>"Other elections"</h2>
    <ul class="list">
      for other in elections {
        <li>
          <div>
            <a href="/?election={other.id}">{other.details.title}</a>
            <small>"{other.details.jurisdiction} · {locale.date(other.details.date, :long)}"</small>
          </div>
        </li>
      }
    </ul>
  </section>
}

view SampleBallotScreen(
  election_id: Text,
  precinct_id: Text,
) at "/ballots/{election_id}/{precinct_id}" in VoterLayout {
  live sample = await Server.voters.sample_ballot(election_id, precinct_id)
  live ballot = @sample.ballot
  live footnote = if @sample.is_printed {
    "This is a sample, and can't be used to vote."
  } else {
    "This is a draft, which may change. It can't be used to vote."
  }

  <title>"Sample ballot for precinct {@ballot.precinct_number}"</title>
  <div class="ballot-page">
    <aside class="stack screen-only">
      <a class="row back" href="/?election={election_id}">
        <Icon name={icons.arrow_left}/>"All precincts"
      </a>
      <hgroup>
        <p class="eyebrow">"Precinct {@ballot.precinct_number}"</p>
        <h1>{@ballot.precinct_name}</h1>
      </hgroup>
      if not @sample.polling_place.is_blank() {
        <p class="polling-place">
          <small class="under">"Polling place"</small>{@sample.polling_place}
        </p>
      }
      <p class="alert standing">
        if @sample.is_over {
          "This election is over."
        } else if @sample.is_printed {
          "This ballot is printed. You'll see these names in this order when you vote."
        } else {
          "This is a draft. Its names and their order may change before it's printed."
        }
      </p>
      <button on.click={Window.print()}><Icon name={icons.printer}/>"Print this sample"</button>
      <p class="muted wide-only">
        "Names are rotated among the precincts, so that candidates share the top position."
      </p>
    </aside>
    <BallotWithNotices
      ballot={@ballot}
      notices={@sample.notices}
      measure_notices={@sample.measure_notices}
      footnote={@footnote}
    />
  </div>
}
