// An election's measures, in the order that ballots list them.
import calls
import icons { Icon }
import extra/sortable { Sortable }
import widgets/dialog
import ../../share/ordering
import ../../src/districts
import ../../src/elections { Desk }
import ../../src/measures { ShownMeasure }
import ./election_layout { ElectionLayout }
import ./layout { IconButton }
import ./measure_forms { MeasureEditor, NewMeasure }
import ./withdrawal_buttons { MeasureWithdrawalButtons }

view MeasuresScreen(election_id: Text) at "/office/{election_id}/measures" in ElectionLayout {
  live desk = await Server.elections.desk(election_id)
  live measures = await Server.measures.list(election_id)
  live districts = await Server.districts.list(election_id)
  var is_adding = false
  var edited_id = ""

  <header>
    <hgroup>
      <h2>"Measures"</h2>
      <p>
        "Each ballot lists its own measures in this order, after its contests. A measure is locked once it's on a printed ballot."
      </p>
    </hgroup>
    if @desk.may_enter {
      <button class="primary" on.click={@is_adding = true}>
        <Icon name={icons.plus}/>"New measure"
      </button>
    }
  </header>
  <MeasureList desk={@desk} measures={@measures} on.choose={@edited_id = value}/>
  if @is_adding {
    <NewMeasure election_id={election_id} districts={@districts} on.close={@is_adding = false}/>
  }
  if @measures.first_where(measure => measure.id == @edited_id) is some(edited) {
    <MeasureEditor
      election_id={election_id}
      measure={edited}
      districts={@districts}
      on.close={@edited_id = ""}
    />
  }
}

view MeasureList(desk: Desk, measures: List<ShownMeasure>, on.choose: Text) {
  // A row stays where it was dropped while that's being saved.
  live arranged = if Server.measures.move.pending.last() is some(call) {
    ordering.moved(measures, call.args.id, call.args.before, it => it.id) else measures
  } else {
    measures
  }

  if measures.is_empty() {
    <p class="empty">"There are no measures yet."</p>
  } else if desk.may_enter {
    <Sortable
      items={@arranged}
      id={measure => measure.id}
      name={measure => measure.details.label}
      label="Measures in order"
      by_handle_only={true}
      on.move={Server.measures.move(desk.election.id, value.id, value.before)}
    >
      view row(measure) {
        <MeasureRow desk={desk} measure={measure} on.choose={on.choose(measure.id)}/>
      }
    </Sortable>
  } else {
    <ul class="list">
      for measure in measures {
        <li><MeasureRow desk={desk} measure={measure} on.choose={on.choose(measure.id)}/></li>
      }
    </ul>
  }
}

view MeasureRow(desk: Desk, measure: ShownMeasure, on.choose) {
  live details = measure.details

  <div class="entry">
    <div>
      <strong>"{@details.label}: {@details.title}"</strong>
      <small class="under">
        "{measure.area} · {measure.precinct_count.with_noun("precinct", "precincts")}"
      </small>
    </div>
    if measure.is_in_print {
      <span class="badge"><Icon name={icons.lock}/>"Locked"</span>
    } else if desk.may_enter and measure.withdrawal is none {
      <IconButton icon={icons.pencil} label="Edit {@details.label}" on.click={on.choose()}/>
      <DeleteButton election_id={desk.election.id} measure={measure}/>
    }
    if measure.withdrawal is not none { <span class="badge warning">"Withdrawn"</span> }
    if desk.may_withdraw {
      <MeasureWithdrawalButtons election_id={desk.election.id} measure={measure}/>
    }
    <div class="wording">
      <p class="question">{@details.question}</p>
      <ol>
        for choice in @details.choices { <li>{choice}</li> }
      </ol>
    </div>
  </div>
}

view DeleteButton(election_id: Str, measure: ShownMeasure) {
  live label = measure.details.label
  live decision = calls.deciding_on(measure)

  fn delete() {
    detail =
      "It comes off every ballot. If a court has struck it, a chief clerk withdraws it instead."
    if await dialog.confirm("Delete {@label}?", detail, accept: "Delete", is_destructive: true) {
      await Server.measures.delete(election_id, @decision.seen)
    }
  }

  <IconButton icon={icons.trash_2} label="Delete {@label}" on.click={await delete()}/>
}
