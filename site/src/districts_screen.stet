// An election's districts, and a grid that shows how they overlap.
import calls
import fields
import icons { Icon }
import extra/data_table { DataTable }
import widgets/dialog
import ../../src/districts { ShownDistrict }
import ../../src/elections
import ../../src/precincts { ShownPrecinct }
import ./district_forms { DistrictEditor, NewDistrict }
import ./election_layout { ElectionLayout }
import ./layout { IconButton }

view DistrictsScreen(election_id: Text) at "/office/{election_id}/districts" in ElectionLayout {
  live desk = await Server.elections.desk(election_id)
  live districts = await Server.districts.list(election_id)
  live precincts = await Server.precincts.list(election_id)
  var is_adding = false

  <header>
    <hgroup>
      <h2>"Districts"</h2>
      <p>
        "Groups of precincts, such as council wards and school or water districts. They may overlap."
      </p>
    </hgroup>
    if @desk.may_enter {
      <button class="primary" on.click={@is_adding = true}>
        <Icon name={icons.plus}/>"New district"
      </button>
    }
  </header>
  if @districts.is_empty() {
    <p class="empty">
      "There are no districts yet. A contest or a measure that covers every precinct needs none."
    </p>
  } else {
    <ul class="tiles">
      for district in @districts {
        <DistrictTile
          election_id={election_id}
          district={district}
          precincts={@precincts}
          may_enter={@desk.may_enter}
        />
      }
    </ul>
    <h2>"How they overlap"</h2>
    <OverlapGrid districts={@districts} precincts={@precincts}/>
  }
  if @is_adding {
    <NewDistrict election_id={election_id} precincts={@precincts} on.close={@is_adding = false}/>
  }
}

view DistrictTile(
  election_id: Str,
  district: ShownDistrict,
  precincts: List<ShownPrecinct>,
  may_enter: Bool,
) {
  live name = district.details.name
  live decision = calls.deciding_on(district)
  var is_editing = false

  fn delete() {
    if await dialog.confirm("Delete {@name}?", accept: "Delete", is_destructive: true) {
      await Server.districts.delete(election_id, @decision.seen)
    }
  }

  <li class="card district">
    <div>
      <h3>{@name}</h3>
      <p class="muted">
        "{district.details.precincts.size} of {precincts.size.with_noun("precinct", "precincts")}"
      </p>
    </div>
    if may_enter {
      <IconButton icon={icons.pencil} label="Edit {@name}" on.click={@is_editing = true}/>
      <IconButton icon={icons.trash_2} label="Delete {@name}" on.click={await delete()}/>
    }
    if @is_editing {
      <DistrictEditor
        election_id={election_id}
        district={district}
        precincts={precincts}
        on.close={@is_editing = false}
      />
    }
  </li>
}

data Row { id: Text, precinct: Text }
Row is fields.Fields

view OverlapGrid(districts: List<ShownDistrict>, precincts: List<ShownPrecinct>) {
  live rows =
    precincts.map(it => Row { id: it.id, precinct: "{it.details.number} {it.details.name}" })
  live columns = [data_table.column("precinct", "Precinct")]
    + districts.map(it => data_table.column(it.id, it.details.name, has_data: false))
  live table = data_table.table(@rows, row => row.id, @columns)

  <DataTable
    table={@table}
    label="Precincts in each district"
    class="overlap pin-first"
    cards={false}
  >
    view cell(row, field) {
      if field == "precinct" {
        {row.precinct}
      } else if districts.any(it => it.id == field and it.details.precincts.has(row.id)) {
        <span class="inside"><Icon name={icons.check}/><span class="sr-only">"Inside"</span></span>
      }
    }
  </DataTable>
}
