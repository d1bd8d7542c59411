// The forms that add a contest and edit one.
import editing { Draft }
import router
import ../../src/contests { ShownContest }
import ../../src/districts { ShownDistrict }
import ../../src/records { ContestDetails }
import ./area_field { AreaField }
import ./layout { Field, FormButtons, FormDialog }

pub view NewContest(election_id: Str, districts: List<ShownDistrict>, on.close) {
  var draft = Draft<ContestDetails>.blank()

  <FormDialog title="New contest" on.close={on.close()}>
    <form
      edits={edit @draft}
      key={election_id}
      on.submit={
        id = await Server.contests.add(election_id, form)
        router.push("/office/{election_id}/contests/{id}")
      }
    >
      <ContestFields contest={edit @draft} districts={districts}/>
      <FormButtons accept="Add contest" on.cancel={on.close()}/>
    </form>
  </FormDialog>
}

pub view ContestEditor(
  election_id: Str,
  contest: ShownContest,
  districts: List<ShownDistrict>,
  on.close,
) {
  var draft = Draft.of(contest.details)

  <FormDialog title="Edit contest" on.close={on.close()}>
    <form
      edits={edit @draft}
      key={contest.id}
      on.submit={
        await Server.contests.update(election_id, contest.id, form)
        on.close()
      }
    >
      <ContestFields contest={edit @draft} districts={districts}/>
      <FormButtons on.cancel={on.close()}/>
    </form>
  </FormDialog>
}

view ContestFields(edit contest: Draft<ContestDetails>, districts: List<ShownDistrict>) {
  <Field label="Office" value={edit @contest.title} placeholder="Mayor" required autofocus/>
  <AreaField label="Who votes in it" district_id={edit @contest.district_id} districts={districts}/>
  <Field label="Seats to fill" type="number" min="1" value={edit @contest.seats} required/>
}
