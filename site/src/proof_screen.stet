// One ballot, for the office to proofread.
import icons { Icon }
import ../../src/proofs
import ./ballot_paper { BallotPaper, proof_code }
import ./election_layout { ElectionLayout }

view ProofScreen(
  election_id: Text,
  precinct_id: Text,
) at "/office/{election_id}/ballots/{precinct_id}" in ElectionLayout {
  live shown = await Server.proofs.one(election_id, precinct_id)
  live code = proof_code(@shown.summary.fingerprint)

  <title>"Precinct {@shown.summary.number}"</title>
  <div class="ballot-page">
    <aside class="stack screen-only">
      <h2>"Precinct {@shown.summary.number}"</h2>
      <p class="muted">
        "Its proof code is "
        <code>{@code}</code>
        ". A paper proof with any other code is out of date."
      </p>
      <button on.click={Window.print()}><Icon name={icons.printer}/>"Print a proof"</button>
      <nav class="row" aria-label="Other precincts">
        if @shown.previous_id is some(id) {
          <a href="/office/{election_id}/ballots/{id}" class="button ghost">
            <Icon name={icons.arrow_left}/>"Previous"
          </a>
        }
        if @shown.next_id is some(id) {
          <a href="/office/{election_id}/ballots/{id}" class="button ghost end">
            "Next"<Icon name={icons.arrow_right}/>
          </a>
        }
      </nav>
    </aside>
    <BallotPaper ballot={@shown.ballot} footnote="Proof code {@code}"/>
  </div>
}
