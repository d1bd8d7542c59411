// Showing whether a ballot is printed, and asking before it's marked.
import icons { Icon }
import widgets/dialog
import ../../src/printing { SeenBallot }
import ../../src/proofs { BallotSummary }

pub view PrintBadge(is_printed: Bool) {
  if is_printed {
    <span class="badge success"><Icon name={icons.lock}/>"Printed"</span>
  } else {
    <span class="badge">"Draft"</span>
  }
}

pub fn as_seen(ballots: [BallotSummary]) -> List<SeenBallot> {
  ballots.map(it => SeenBallot { precinct_id: it.precinct_id, fingerprint: it.fingerprint })
}

pub fn confirm_printing(ballots: [BallotSummary]) -> Bool {
  title = match ballots {
    [only] => "Mark precinct {only.number}'s ballot as printed?"
    else => "Mark {ballots.size} ballots as printed?"
  }

  var detail = "This can't be undone. Nobody can then add a contest or a measure to a printed ballot, or change one that's on it."
  if ballots.any(it => it.has_empty_contest) {
    detail += " Take care: a contest has nobody running."
  }

  await dialog.confirm(title, detail, accept: "Yes, mark as printed")
}
