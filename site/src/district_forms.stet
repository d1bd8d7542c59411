// The forms that add a district and edit one.
import editing { Draft }
import ../../src/districts { DistrictDetails, ShownDistrict }
import ../../src/precincts { ShownPrecinct }
import ./layout { Field, FormButtons, FormDialog }

pub view NewDistrict(election_id: Str, precincts: List<ShownPrecinct>, on.close) {
  var draft = Draft<DistrictDetails>.blank()

  <FormDialog title="New district" on.close={on.close()}>
    <form
      edits={edit @draft}
      key={election_id}
      on.submit={
        _ = await Server.districts.add(election_id, form)
        on.close()
      }
    >
      <DistrictFields district={edit @draft} precincts={precincts}/>
      <FormButtons accept="Add district" on.cancel={on.close()}/>
    </form>
  </FormDialog>
}

pub view DistrictEditor(
  election_id: Str,
  district: ShownDistrict,
  precincts: List<ShownPrecinct>,
  on.close,
) {
  var draft = Draft.of(district.details)

  <FormDialog title="Edit district" on.close={on.close()}>
    <form
      edits={edit @draft}
      key={district.id}
      on.submit={
        await Server.districts.update(election_id, district.id, form)
        on.close()
      }
    >
      <DistrictFields district={edit @draft} precincts={precincts}/>
      <FormButtons on.cancel={on.close()}/>
    </form>
  </FormDialog>
}

view DistrictFields(edit district: Draft<DistrictDetails>, precincts: List<ShownPrecinct>) {
  <Field label="Name" value={edit @district.name} placeholder="Council Ward 1" required autofocus/>
  <fieldset>
    <legend>"Precincts inside it"</legend>
    if precincts.is_empty() {
      <p class="muted">"There are no precincts to choose from yet."</p>
    }
    <div class="choices">
      for precinct in precincts {
        <label>
          <input type="checkbox" value={precinct.id} checked={edit @district.precincts}/>
          "{precinct.details.number} {precinct.details.name}"
        </label>
      }
    </div>
  </fieldset>
}
