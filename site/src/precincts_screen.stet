// An election's precincts, and the form that adds or edits one.
import calls
import editing { Draft }
import fields
import icons { Icon }
import extra/data_table { DataTable }
import widgets/dialog
import widgets/toasts
import ../../src/elections
import ../../src/precincts { ShownPrecinct }
import ../../src/records { PrecinctDetails }
import ./election_layout { ElectionLayout }
import ./import_dialog { ImportDialog }
import ./layout { Field, FormButtons, FormDialog, IconButton, LinesField }

data Row { precinct: ShownPrecinct }
Row is fields.Fields

view PrecinctsScreen(election_id: Text) at "/office/{election_id}/precincts" in ElectionLayout {
  live desk = await Server.elections.desk(election_id)
  live precincts = await Server.precincts.list(election_id)
  var is_adding = false
  var is_importing = false
  var edited_id = ""

  <header>
    <hgroup>
      <h2>"Precincts"</h2>
      <p>"The small areas that vote together. Each gets a ballot of its own."</p>
    </hgroup>
    if @desk.may_enter {
      <div class="row">
        <button on.click={@is_importing = true}>
          <Icon name={icons.clipboard_paste}/>"Import"
        </button>
        <button class="primary" on.click={@is_adding = true}>
          <Icon name={icons.plus}/>"New precinct"
        </button>
      </div>
    }
  </header>
  <PrecinctTable
    election_id={election_id}
    precincts={@precincts}
    may_enter={@desk.may_enter}
    on.choose={@edited_id = value}
  />
  if @is_adding {
    <NewPrecinct election_id={election_id} on.close={@is_adding = false}/>
  }
  if @is_importing {
    <ImportDialog election_id={election_id} on.close={@is_importing = false}/>
  }
  if @precincts.first_where(precinct => precinct.id == @edited_id) is some(edited) {
    <PrecinctEditor election_id={election_id} precinct={edited} on.close={@edited_id = ""}/>
  }
}

view PrecinctTable(
  election_id: Str,
  precincts: List<ShownPrecinct>,
  may_enter: Bool,
  on.choose: Text,
) {
  live columns = [
    data_table.column("precinct.details.number", "Precinct"),
    data_table.column("precinct.details.name", "Neighborhood", cell_class: "wrap", also_shows: [
      "precinct.details.streets",
    ]),
    data_table.column("precinct.details.polling_place", "Polling place", cell_class: "wrap"),
    data_table.actions_column("Change", width: 96),
  ]

  live table =
    data_table.table(precincts.map(precinct => Row { precinct }), row => row.precinct.id, @columns)

  <DataTable table={@table} label="Precincts" empty="There are no precincts yet.">
    view cell(row, field) {
      details = row.precinct.details
      match field {
        "precinct.details.name" => <div>
          {details.name}<small class="under">{details.streets}</small>
        </div>
        "actions" => if may_enter {
          <div class="row-buttons">
            <IconButton
              icon={icons.pencil}
              label="Edit precinct {details.number}"
              on.click={on.choose(row.precinct.id)}
            />
            if not row.precinct.is_printed {
              <DeleteButton election_id={election_id} precinct={row.precinct}/>
            }
          </div>
        }
        else => "{@table.cell_text(row, field)}"
      }
    }
  </DataTable>
}

view DeleteButton(election_id: Str, precinct: ShownPrecinct) {
  live decision = calls.deciding_on(precinct)

  fn delete() {
    title = "Delete precinct {precinct.details.number}?"
    detail = "Its ballot goes with it. The others keep their order, unless a contest that's on no printed ballot would be left uneven. That contest is then reordered on as few as possible."
    if await dialog.confirm(title, detail, accept: "Delete", is_destructive: true) {
      await Server.precincts.delete(election_id, @decision.seen)
    }
  }

  <IconButton
    icon={icons.trash_2}
    label="Delete precinct {precinct.details.number}"
    on.click={await delete()}
  />
}

// This stays open after each precinct, since they're entered many at a time.
view NewPrecinct(election_id: Str, on.close) {
  var draft = Draft<PrecinctDetails>.blank()

  <FormDialog title="New precinct" on.close={on.close()}>
    <form
      edits={edit @draft}
      key={election_id}
      on.submit={
        _ = await Server.precincts.add(election_id, form)
        toasts.show("Precinct {@draft.number.text()} was added.", kind: :success)
        form.reset()
        Window.focus("precinct-number")
      }
    >
      <PrecinctFields precinct={edit @draft}/>
      <FormButtons accept="Add precinct" decline="Done" on.cancel={on.close()}/>
    </form>
  </FormDialog>
}

view PrecinctEditor(election_id: Str, precinct: ShownPrecinct, on.close) {
  var draft = Draft.of(precinct.details)

  <FormDialog title="Edit precinct" on.close={on.close()}>
    <form
      edits={edit @draft}
      key={precinct.id}
      on.submit={
        await Server.precincts.update(election_id, precinct.id, form)
        on.close()
      }
    >
      if precinct.is_printed {
        <p class="alert">
          "Its number and neighborhood are on a printed ballot, so they can't change."
        </p>
      }
      <PrecinctFields precinct={edit @draft} is_printed={precinct.is_printed}/>
      <FormButtons on.cancel={on.close()}/>
    </form>
  </FormDialog>
}

view PrecinctFields(edit precinct: Draft<PrecinctDetails>, is_printed: Bool = false) {
  <Field
    label="Number"
    id="precinct-number"
    value={edit @precinct.number}
    readonly={is_printed}
    required
    autofocus
  />
  <Field label="Neighborhood" value={edit @precinct.name} readonly={is_printed} required/>
  <LinesField label="Polling place" value={edit @precinct.polling_place}/>
  <LinesField label="Streets that voters may search by" value={edit @precinct.streets}/>
}
