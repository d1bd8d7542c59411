// A contest's candidates, and the forms that add and edit them.
import calls
import editing { Draft }
import icons { Icon }
import extra/sortable { Sortable }
import widgets/dialog
import ../../share/ordering
import ../../src/candidates
import ../../src/contests { ShownCandidate, ShownContest }
import ../../src/elections { Desk }
import ./layout { Field, FormButtons, FormDialog, IconButton }
import ./withdrawal_buttons { CandidateWithdrawalButtons }

pub fn may_change(desk: Desk, contest: ShownContest) -> Bool {
  desk.may_enter and not contest.is_in_print
}

pub view CandidateList(desk: Desk, contest: ShownContest) {
  // A row stays where it was dropped while that's being saved.
  live arranged = if Server.candidates.move.pending.last() is some(call) {
    ordering.moved(contest.candidates, call.args.id, call.args.before, it => it.id)
      else contest.candidates
  } else {
    contest.candidates
  }

  if contest.candidates.is_empty() {
    <p class="empty">"Nobody has been entered yet."</p>
  } else if may_change(desk, contest) {
    <Sortable
      items={@arranged}
      id={candidate => candidate.id}
      name={candidate => candidate.details.name}
      label="Candidates"
      by_handle_only={true}
      on.move={Server.candidates.move(desk.election.id, contest.id, value.id, value.before)}
    >
      view row(candidate) {
        <CandidateRow desk={desk} contest={contest} candidate={candidate}/>
      }
    </Sortable>
  } else {
    <ul class="list">
      for candidate in contest.candidates {
        <li>
          <CandidateRow desk={desk} contest={contest} candidate={candidate}/>
        </li>
      }
    </ul>
  }
  if may_change(desk, contest) {
    <NewCandidate election_id={desk.election.id} contest_id={contest.id}/>
  }
}

view CandidateRow(desk: Desk, contest: ShownContest, candidate: ShownCandidate) {
  live election_id = desk.election.id

  <div class="entry candidate">
    <div>
      <strong>{candidate.details.name}</strong>
      <small class="under">{candidate.details.party}</small>
    </div>
    if candidate.withdrawal is not none {
      <span class="badge warning">"Withdrawn"</span>
    } else if may_change(desk, contest) {
      <CandidateButtons election_id={@election_id} contest_id={contest.id} candidate={candidate}/>
    }
    if desk.may_withdraw {
      <CandidateWithdrawalButtons
        election_id={@election_id}
        contest={contest}
        candidate={candidate}
      />
    }
  </div>
}

view NewCandidate(election_id: Str, contest_id: Str) {
  <form
    class="new-candidate"
    on.submit={
      _ = await Server.candidates.add(election_id, contest_id, form)
      form.reset()
      Window.focus("new-candidate")
    }
  >
    <Field label="Candidate's name" id="new-candidate" name="name" required autocomplete="off"/>
    <Field label="Party, if any" name="party"/>
    <button><Icon name={icons.plus}/>"Add"</button>
  </form>
}

view CandidateButtons(election_id: Str, contest_id: Str, candidate: ShownCandidate) {
  live name = candidate.details.name
  live decision = calls.deciding_on(candidate)
  var is_editing = false

  fn remove() {
    detail = "This is for a name that was entered by mistake. A chief clerk records withdrawals."
    if await dialog.confirm("Remove {@name}?", detail, accept: "Remove", is_destructive: true) {
      await Server.candidates.remove(election_id, contest_id, @decision.seen)
    }
  }

  <IconButton icon={icons.pencil} label="Edit {@name}" on.click={@is_editing = true}/>
  <IconButton icon={icons.trash_2} label="Remove {@name}" on.click={await remove()}/>
  if @is_editing {
    <CandidateEditor
      election_id={election_id}
      contest_id={contest_id}
      candidate={candidate}
      on.close={@is_editing = false}
    />
  }
}

view CandidateEditor(election_id: Str, contest_id: Str, candidate: ShownCandidate, on.close) {
  var draft = Draft.of(candidate.details)

  <FormDialog title="Edit candidate" on.close={on.close()}>
    <form
      edits={edit @draft}
      key={candidate.id}
      on.submit={
        await Server.candidates.update(election_id, contest_id, candidate.id, form)
        on.close()
      }
    >
      <Field label="Name" value={edit @draft.name} required autofocus/>
      <Field label="Party" value={edit @draft.party}/>
      <FormButtons on.cancel={on.close()}/>
    </form>
  </FormDialog>
}
