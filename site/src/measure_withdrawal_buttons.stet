// How the chief clerk withdraws a measure, rewords its notice or undoes that.
import calls
import editing { Draft }
import icons
import widgets/dialog
import ../../src/measure_withdrawals
import ../../src/measures { ShownMeasure }
import ../../src/records { Note }
import ./layout { FormButtons, FormDialog, IconButton }

pub view MeasureWithdrawalButtons(election_id: Str, measure: ShownMeasure) {
  live label = measure.details.label
  live decision = calls.deciding_on(measure)
  var is_recording = false
  var is_rewording = false

  fn record(note: Note) {
    await Server.measure_withdrawals.record(election_id, @decision.seen, note)
    @is_recording = false
  }

  fn undo() {
    detail = "Any notices go, and the measure returns to the ballots that aren't printed."
    if await dialog.confirm("Put {@label} back?", detail, accept: "Undo withdrawal") {
      await Server.measure_withdrawals.undo(election_id, @decision.seen)
    }
  }

  if measure.withdrawal is some(withdrawal) {
    <IconButton
      icon={icons.pencil}
      label="Reword the notice about {@label}"
      on.click={@is_rewording = true}
    />

    // This is offered even if a printed ballot is in the way, since the refusal says which.
    <IconButton
      icon={icons.undo_2}
      label="Undo the withdrawal of {@label}"
      on.click={await undo()}
    />
    if @is_rewording {
      <NoteEditor
        election_id={election_id}
        measure_id={measure.id}
        note={withdrawal.note}
        on.close={@is_rewording = false}
      />
    }
  } else {
    <button class="small" aria-label="Withdraw {@label}" on.click={@is_recording = true}>
      "Withdraw"
    </button>
  }
  if @is_recording {
    <FormDialog title="Withdraw {@label}?" on.close={@is_recording = false}>
      <form on.submit={await record(form)}>
        <p>{consequence(measure)}</p>
        <label>"A note for voters, if any" <textarea name="note"></textarea></label>
        <FormButtons accept="Record withdrawal" on.cancel={@is_recording = false}/>
      </form>
    </FormDialog>
  }
}

fn consequence(measure: ShownMeasure) -> Str {
  if measure.is_in_print {
    "Ballots that are printed keep the measure, and get a notice. Any others drop it."
  } else {
    "None of this measure's ballots is printed, so it comes off them all, with no notice."
  }
}

view NoteEditor(election_id: Str, measure_id: Str, note: Note, on.close) {
  var draft = Draft.of(note)

  <FormDialog title="Reword the notice" on.close={on.close()}>
    <form
      edits={edit @draft}
      key={measure_id}
      on.submit={
        await Server.measure_withdrawals.reword(election_id, measure_id, form)
        on.close()
      }
    >
      <label>"A note for voters, if any" <textarea value={edit @draft} autofocus></textarea></label>
      <FormButtons on.cancel={on.close()}/>
    </form>
  </FormDialog>
}
