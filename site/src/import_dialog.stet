// Adding many precincts at once.
import locale
import widgets/tabs
import widgets/toasts
import ../../src/elections
import ../../src/precinct_import
import ./layout { FormButtons, FormDialog }

table Source | label: Str {
  sheet      | "From a spreadsheet"
  election   | "From another election"
}

pub view ImportDialog(election_id: Str, on.close) {
  var source = Source.sheet

  fn finish(count: Int) {
    toasts.show("Added {count.with_noun("precinct", "precincts")}.", kind: :success)
    on.close()
  }

  <FormDialog title="Import precincts" on.close={on.close()}>
    <tabs.Tabs
      id="source"
      aria-label="Source"
      items={Source.all}
      selected={@source}
      on.select={@source = value}
    >
      view label(choice) { {choice.label} }
    </tabs.Tabs>
    <tabs.Panel id="source">
      match @source {
        :sheet => <SheetForm
          election_id={election_id}
          on.add={finish(value)}
          on.cancel={on.close()}
        />
        :election => <CopyForm
          election_id={election_id}
          on.add={finish(value)}
          on.cancel={on.close()}
        />
      }
    </tabs.Panel>
  </FormDialog>
}

view SheetForm(election_id: Str, on.add: Int, on.cancel) {
  <form on.submit={await on.add(await Server.precinct_import.from_sheet(election_id, form))}>
    <p class="muted">
      "Copy a row for each precinct. Its columns are the number, the neighborhood, the polling place and the streets, and then the name of each district that it's in. Districts that are new are added too."
    </p>
    <ul class="muted">
      <li>
        "A district that's only a code, such as 1, 07, 2A or B, takes its column's heading in front, as in \"Council 1\". So copy the heading row too, with \"Precinct\" as its first cell. The nearest one above counts, and a code with no heading is refused."
      </li>
      <li>"Any other district keeps its name. One name can't be in two district columns."</li>
      <li>"From one paste to the next, the same name is the same district."</li>
    </ul>
    <div>
      <label>"Rows" <textarea class="pasted" name="rows" required></textarea></label>
    </div>
    <FormButtons accept="Add precincts" on.cancel={on.cancel()}/>
  </form>
}

view CopyForm(election_id: Str, on.add: Int, on.cancel) {
  live list = Server.elections.list()
  live others = (@list?.elections else []).filter(other => other.id != election_id)

  <form on.submit={await on.add(await Server.precinct_import.from_election(election_id, form))}>
    <p class="muted">
      "This copies its precincts and their districts, but not its contests or measures."
    </p>
    <label>
      "Copy from"
      <select name="source_id" required>
        <option value="">"Choose an election"</option>
        for other in @others {
          <option value={other.id}>
            "{other.details.title}, {locale.date(other.details.date)}"
          </option>
        }
      </select>
    </label>
    <FormButtons accept="Add precincts" on.cancel={on.cancel()}/>
  </form>
}
