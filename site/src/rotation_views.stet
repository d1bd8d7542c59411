// What shows that a contest's rotation is fair.
import fields
import extra/data_table { DataTable }
import ../../src/fairness { Fairness, PrecinctOrder }
import ./print_status { PrintBadge }

// Each bar is drawn out of all the contest's ballots.
pub view TopPositions(fairness: Fairness) {
  live ballot_count = fairness.orders.size
  live counts = fairness.shares.filter(share => not share.is_withdrawn).map(share => share.tops)

  if fairness.shares.is_empty() or @ballot_count == 0 {
    <p class="empty">"Names are rotated once there are candidates and precincts."</p>
  } else {
    <ul class="shares">
      for share in fairness.shares {
        <li>
          <span>
            {share.name}
            if share.is_withdrawn { " " <small class="badge warning">"Withdrawn"</small> }
          </span>
          <span class="number">"first on {share.tops} of {@ballot_count}"</span>
          <div class="bar"><div style.width="{share.tops * 100 / @ballot_count}%"></div></div>
        </li>
      }
    </ul>
    if (@counts.max() else 0) - (@counts.min() else 0) > 1 {
      <p class="alert warning">
        "These are uneven. Once one of a contest's ballots is printed, the others keep their order when a precinct leaves."
      </p>
    }
  }
}

data Row { id: Text, number: Text, first: Text, rest: Text, is_printed: Bool }
Row is fields.Fields

fn Row.new(order: PrecinctOrder) -> Row {
  rest = order.names[min(1, order.names.size)..].join(" · ")
  Row {
    id: order.id,
    number: order.number,
    first: order.names.first() else "",
    rest,
    is_printed: order.is_printed,
  }
}

pub view OrderTable(orders: List<PrecinctOrder>) {
  live columns = [
    data_table.column("number", "Precinct"),
    data_table.column("first", "First"),
    data_table.column("rest", "Then", sortable: false, cell_class: "wrap"),
    data_table.column("is_printed", "Ballot"),
  ]

  live table = data_table.table(orders.map(order => Row(order)), row => row.id, @columns)

  <DataTable
    table={@table}
    label="The order in each precinct"
    empty="This contest covers no precincts."
  >
    view cell(row, field) {
      if field == "is_printed" {
        <PrintBadge is_printed={row.is_printed}/>
      } else {
        "{@table.cell_text(row, field)}"
      }
    }
  </DataTable>
}
