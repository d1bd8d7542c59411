// How the chief clerk records a withdrawal, rewords its notice or undoes it.
import calls
import editing { Draft }
import icons
import widgets/dialog
import ../../src/contests { ShownCandidate, ShownContest }
import ../../src/records { Note }
import ../../src/withdrawals
import ./layout { FormButtons, FormDialog, IconButton }

pub view WithdrawalButtons(election_id: Str, contest: ShownContest, candidate: ShownCandidate) {
  live name = candidate.details.name
  live decision = calls.deciding_on(candidate)
  var is_recording = false
  var is_rewording = false

  fn record(note: Note) {
    await Server.withdrawals.record(election_id, contest.id, @decision.seen, note)
    @is_recording = false
  }

  fn undo() {
    detail = "Any notices go, and the name returns to the ballots that aren't printed."
    if await dialog.confirm("Is {@name} still running?", detail, accept: "Undo withdrawal") {
      await Server.withdrawals.undo(election_id, contest.id, @decision.seen)
    }
  }

  if candidate.withdrawal is some(withdrawal) {
    <IconButton
      icon={icons.pencil}
      label="Reword the notice about {@name}"
      on.click={@is_rewording = true}
    />
    if withdrawal.can_return {
      <IconButton
        icon={icons.undo_2}
        label="Undo the withdrawal of {@name}"
        on.click={await undo()}
      />
    }
    if @is_rewording {
      <NoteEditor
        election_id={election_id}
        contest_id={contest.id}
        candidate_id={candidate.id}
        note={withdrawal.note}
        on.close={@is_rewording = false}
      />
    }
  } else {
    <button class="small" aria-label="Withdraw {@name}" on.click={@is_recording = true}>
      "Withdraw"
    </button>
  }
  if @is_recording {
    <FormDialog title="Has {@name} withdrawn?" on.close={@is_recording = false}>
      <form on.submit={await record(form)}>
        <p>{consequence(contest)}</p>
        <label>"A note for voters, if any" <textarea name="note"></textarea></label>
        <FormButtons accept="Record withdrawal" on.cancel={@is_recording = false}/>
      </form>
    </FormDialog>
  }
}

fn consequence(contest: ShownContest) -> Str {
  if contest.is_in_print {
    "Ballots that are printed keep the name, and get a notice. Any others drop it, and are rotated again."
  } else {
    "None of this contest's ballots is printed, so the name comes off them all, and they're rotated again."
  }
}

view NoteEditor(election_id: Str, contest_id: Str, candidate_id: Int, note: Note, on.close) {
  var draft = Draft.of(note)

  <FormDialog title="Reword the notice" on.close={on.close()}>
    <form
      edits={edit @draft}
      key={candidate_id}
      on.submit={
        await Server.withdrawals.reword(election_id, contest_id, candidate_id, form)
        on.close()
      }
    >
      <label>"A note for voters, if any" <textarea value={edit @draft} autofocus></textarea></label>
      <FormButtons on.cancel={on.close()}/>
    </form>
  </FormDialog>
}
