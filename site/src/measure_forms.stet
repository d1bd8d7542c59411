// The forms that add a measure and edit one.
import editing { Draft }
import icons { Icon }
import ../../src/districts { ShownDistrict }
import ../../src/measures { ShownMeasure }
import ../../src/records { MeasureDetails }
import ./area_field { AreaField }
import ./layout { Field, FormButtons, FormDialog, IconButton, LinesField }

pub view NewMeasure(election_id: Str, districts: List<ShownDistrict>, on.close) {
  var draft = Draft<MeasureDetails>.blank()

  <FormDialog title="New measure" on.close={on.close()}>
    <form
      edits={edit @draft}
      key={election_id}
      on.submit={
        _ = await Server.measures.add(election_id, form)
        on.close()
      }
    >
      <MeasureFields measure={edit @draft} districts={districts}/>
      <FormButtons accept="Add measure" on.cancel={on.close()}/>
    </form>
  </FormDialog>
}

pub view MeasureEditor(
  election_id: Str,
  measure: ShownMeasure,
  districts: List<ShownDistrict>,
  on.close,
) {
  var draft = Draft.of(measure.details)

  <FormDialog title="Edit measure" on.close={on.close()}>
    <form
      edits={edit @draft}
      key={measure.id}
      on.submit={
        await Server.measures.update(election_id, measure.id, form)
        on.close()
      }
    >
      <MeasureFields measure={edit @draft} districts={districts}/>
      <FormButtons on.cancel={on.close()}/>
    </form>
  </FormDialog>
}

view MeasureFields(edit measure: Draft<MeasureDetails>, districts: List<ShownDistrict>) {
  <Field label="Label" value={edit @measure.label} placeholder="Measure A" required autofocus/>
  <Field label="Title" value={edit @measure.title} required/>
  <LinesField label="Question" value={edit @measure.question} required/>
  <ChoiceFields measure={edit @measure}/>
  <AreaField label="Who votes on it" district_id={edit @measure.district_id} districts={districts}/>
}

view ChoiceFields(edit measure: Draft<MeasureDetails>) {
  <fieldset class="choice-fields">
    <legend>"Choices, in the order that every ballot lists them"</legend>
    for i, _ in @measure.choices key i {
      <div>
        <div><input aria-label="Choice {i + 1}" value={edit @measure.choices[i]} required/></div>
        <IconButton
          icon={icons.arrow_up}
          label="Move choice {i + 1} up"
          disabled={i == 0}
          on.click={@measure.choices.swap(i - 1, i)}
        />
        <IconButton
          icon={icons.trash_2}
          label="Remove choice {i + 1}"
          disabled={@measure.choices.size <= 2}
          on.click={_ = @measure.choices.remove(i)}
        />
      </div>
    }
    <button
      type="button"
      class="small"
      disabled={@measure.choices.size >= 6}
      on.click={_ = @measure.choices.add()}
    >
      <Icon name={icons.plus}/>"Add a choice"
    </button>
  </fieldset>
}
