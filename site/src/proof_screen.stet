// One ballot, for the office to proofread.
import calls
import icons { Icon }
import locale
import ../../src/elections
import ../../src/printing
import ../../src/proofs { BallotSummary }
import ./ballot_paper { BallotWithNotices, proof_code }
import ./election_layout { ElectionLayout }
import ./print_status { PrintBadge, as_seen, confirm_printing }

view ProofScreen(
  election_id: Text,
  precinct_id: Text,
) at "/office/{election_id}/ballots/{precinct_id}" in ElectionLayout {
  live desk = await Server.elections.desk(election_id)
  live shown = await Server.proofs.one(election_id, precinct_id)
  live code = proof_code(@shown.summary.fingerprint)

  <title>"Precinct {@shown.summary.number}"</title>
  <div class="ballot-page">
    <aside class="stack screen-only">
      <div class="row">
        <h2>"Precinct {@shown.summary.number}"</h2>
        <PrintBadge is_printed={@shown.summary.printed_at is not none}/>
      </div>
      if @shown.summary.printed_at is some(at) {
        <p>"Marked as printed on {locale.date_time(at)}."</p>
      } else if @desk.may_print {
        <MarkButton election_id={election_id} ballot={@shown.summary}/>
      }
      <p class="muted">
        "Its proof code is "
        <code>{@code}</code>
        ". A paper proof with any other code is out of date."
      </p>
      <button on.click={Window.print()}><Icon name={icons.printer}/>"Print a proof"</button>
      <nav class="row" aria-label="Other precincts">
        if @shown.previous_id is some(id) {
          <a href="/office/{election_id}/ballots/{id}" class="button ghost">
            <Icon name={icons.arrow_left}/>"Previous"
          </a>
        }
        if @shown.next_id is some(id) {
          <a href="/office/{election_id}/ballots/{id}" class="button ghost end">
            "Next"<Icon name={icons.arrow_right}/>
          </a>
        }
      </nav>
    </aside>
    <BallotWithNotices
      ballot={@shown.ballot}
      notices={@shown.notices}
      measure_notices={@shown.measure_notices}
      footnote="Proof code {@code}"
    />
  </div>
}

view MarkButton(election_id: Str, ballot: BallotSummary) {
  live decision = calls.deciding_on(as_seen([ballot]))

  fn mark() {
    if await confirm_printing([ballot]) {
      await Server.printing.mark_printed(election_id, @decision.seen)
    }
  }

  <button class="primary" on.click={await mark()}>
    <Icon name={icons.lock}/>"Mark as printed"
  </button>
}
