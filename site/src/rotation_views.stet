// What shows that a contest's rotation is fair.
import fields
import extra/data_table { DataTable }
import ../../src/fairness { Fairness, PrecinctOrder }

// Each bar is drawn out of all the contest's ballots.
pub view TopPositions(fairness: Fairness) {
  live ballot_count = fairness.orders.size

  if fairness.shares.is_empty() or @ballot_count == 0 {
    <p class="empty">"Names are rotated once there are candidates and precincts."</p>
  } else {
    <ul class="shares">
      for share in fairness.shares {
        <li>
          <span>{share.name}</span>
          <span class="number">"first on {share.tops} of {@ballot_count}"</span>
          <div class="bar"><div style.width="{share.tops * 100 / @ballot_count}%"></div></div>
        </li>
      }
    </ul>
  }
}

data Row { id: Text, number: Text, first: Text, rest: Text }
Row is fields.Fields

fn Row.new(order: PrecinctOrder) -> Row {
  rest = order.names[min(1, order.names.size)..].join(" · ")
  Row { id: order.id, number: order.number, first: order.names.first() else "", rest }
}

pub view OrderTable(orders: List<PrecinctOrder>) {
  live columns = [
    data_table.column("number", "Precinct"),
    data_table.column("first", "First"),
    data_table.column("rest", "Then", sortable: false, cell_class: "wrap"),
  ]

  live table = data_table.table(orders.map(order => Row(order)), row => row.id, @columns)

  <DataTable
    table={@table}
    label="The order in each precinct"
    empty="This contest covers no precincts."
  />
}
