// How the chief clerk withdraws a candidate or a measure, rewords its notice or undoes that.
import calls { Edit }
import editing { Draft }
import icons
import widgets/dialog
import ../../src/contests { ShownCandidate, ShownContest }
import ../../src/measure_withdrawals
import ../../src/measures { ShownMeasure }
import ../../src/records { Note }
import ../../src/withdrawals
import ./layout { FormButtons, FormDialog, IconButton }

pub view CandidateWithdrawalButtons(
  election_id: Str,
  contest: ShownContest,
  candidate: ShownCandidate,
) {
  live name = candidate.details.name
  live decision = calls.deciding_on(candidate)
  live wording = Wording {
    name: @name,
    question: "Has {@name} withdrawn?",
    consequence: if contest.is_in_print {
      "Ballots that are printed keep the name, and get a notice. Any others drop it, and are rotated again."
    } else {
      "None of this contest's ballots is printed, so the name comes off them all, and they're rotated again."
    },
    undo_question: "Is {@name} still running?",
    undo_consequence: "Any notices go, and the name returns to the ballots that aren't printed.",
  }

  <WithdrawalButtons
    id="{candidate.id}"
    wording={@wording}
    saved_note={candidate.withdrawal?.note}
    offers_undo={candidate.withdrawal?.can_return == true}
    on.record={await Server.withdrawals.record(election_id, contest.id, @decision.seen, value)}
    on.reword={await Server.withdrawals.reword(election_id, contest.id, candidate.id, value)}
    on.undo={await Server.withdrawals.undo(election_id, contest.id, @decision.seen)}
  />
}

pub view MeasureWithdrawalButtons(election_id: Str, measure: ShownMeasure) {
  live label = measure.details.label
  live decision = calls.deciding_on(measure)
  live wording = Wording {
    name: @label,
    question: "Withdraw {@label}?",
    consequence: if measure.is_in_print {
      "Ballots that are printed keep the measure, and get a notice. Any others drop it."
    } else {
      "None of this measure's ballots is printed, so it comes off them all, with no notice."
    },
    undo_question: "Put {@label} back?",
    undo_consequence: "Any notices go, and the measure returns to the ballots that aren't printed.",
  }

  // Undoing is offered even if a printed ballot is in the way, since the refusal says which.
  <WithdrawalButtons
    id={measure.id}
    wording={@wording}
    saved_note={measure.withdrawal?.note}
    offers_undo={true}
    on.record={await Server.measure_withdrawals.record(election_id, @decision.seen, value)}
    on.reword={await Server.measure_withdrawals.reword(election_id, measure.id, value)}
    on.undo={await Server.measure_withdrawals.undo(election_id, @decision.seen)}
  />
}

// ## What the two share

data Wording {
  name: Text,
  question: Text,
  consequence: Text,
  undo_question: Text,
  undo_consequence: Text,
}

// `saved_note` is none unless there's a withdrawal.
view WithdrawalButtons(
  id: Str,
  wording: Wording,
  saved_note: Note?,
  offers_undo: Bool,
  on.record: Note,
  on.reword: Edit<Note>,
  on.undo,
) {
  live name = wording.name
  var is_recording = false
  var is_rewording = false

  fn record(note: Note) {
    await on.record(note)
    @is_recording = false
  }

  fn undo() {
    if await dialog.confirm(
      wording.undo_question,
      wording.undo_consequence,
      accept: "Undo withdrawal",
    ) {
      await on.undo()
    }
  }

  if saved_note is some(note) {
    <IconButton
      icon={icons.pencil}
      label="Reword the notice about {@name}"
      on.click={@is_rewording = true}
    />
    if offers_undo {
      <IconButton
        icon={icons.undo_2}
        label="Undo the withdrawal of {@name}"
        on.click={await undo()}
      />
    }
    if @is_rewording {
      <NoteEditor
        id={id}
        note={note}
        on.save={await on.reword(value)}
        on.close={@is_rewording = false}
      />
    }
  } else {
    <button class="small" aria-label="Withdraw {@name}" on.click={@is_recording = true}>
      "Withdraw"
    </button>
  }
  if @is_recording {
    <FormDialog title={wording.question} on.close={@is_recording = false}>
      <form on.submit={await record(form)}>
        <p>{wording.consequence}</p>
        <label>"A note for voters, if any" <textarea name="note"></textarea></label>
        <FormButtons accept="Record withdrawal" on.cancel={@is_recording = false}/>
      </form>
    </FormDialog>
  }
}

view NoteEditor(id: Str, note: Note, on.save: Edit<Note>, on.close) {
  var draft = Draft.of(note)

  <FormDialog title="Reword the notice" on.close={on.close()}>
    <form
      edits={edit @draft}
      key={id}
      on.submit={
        await on.save(form)
        on.close()
      }
    >
      <label>"A note for voters, if any" <textarea value={edit @draft} autofocus></textarea></label>
      <FormButtons on.cancel={on.close()}/>
    </form>
  </FormDialog>
}
