// The table of an election's ballots, in which the chief clerk ticks those that are printed.
import calls { Seen }
import fields
import icons { Icon }
import extra/data_table { DataTable, FilterOption }
import ../../src/printing
import ../../src/proofs { BallotSummary }
import ./ballot_paper { proof_code }
import ./print_status { PrintBadge, as_seen, confirm_printing }

data Row { ballot: BallotSummary, code: Text, is_printed: Bool }
Row is fields.Fields

fn Row.new(ballot: BallotSummary) -> Row {
  Row { ballot, code: proof_code(ballot.fingerprint), is_printed: ballot.printed_at is not none }
}

const statuses = [
  FilterOption { value: "false", label: "Draft" },
  FilterOption { value: "true", label: "Printed" },
]

pub view BallotTable(election_id: Str, ballots: List<BallotSummary>, may_print: Bool) {
  live columns = [
    data_table.column("ballot.number", "Precinct"),
    data_table.column("ballot.name", "Neighborhood", cell_class: "wrap"),
    data_table.column("ballot.contest_count", "Contests"),
    data_table.column("ballot.measure_count", "Measures"),
    data_table.column("ballot.notice_count", "Notices"),
    data_table.column("code", "Proof code", sortable: false),
    data_table.column("is_printed", "Status", options: statuses),
  ]

  live table = data_table.table(
    ballots.map(it => Row(it)),
    row => row.ballot.precinct_id,
    @columns,
    selectable: may_print,
  )

  // This sends the ballots as they were when they were ticked. If one has changed since then, it's
  // refused, and the ticks are cleared so that the chief looks again.
  fn mark() {
    ticked = @table.rows_when_selected().map(row => copy row.ballot)
    if not await confirm_printing(ticked) { return }
    @table.clear_selection()

    // allow(unchecked-edit): a refresh doesn't change the rows that were ticked.
    await Server.printing.mark_printed(election_id, Seen.of(as_seen(ticked)))
  }

  <DataTable table={@table} label="Ballots">
    view buttons() {
      if may_print {
        <button class="primary" disabled={@table.selected.size == 0} on.click={await mark()}>
          <Icon name={icons.lock}/>"Mark as printed"
        </button>
      }
    }
    view cell(row, field) {
      match field {
        "ballot.number" => <a href="/office/{election_id}/ballots/{row.ballot.precinct_id}">
          "Precinct {row.ballot.number}"
        </a>
        "code" => <code>{row.code}</code>
        "is_printed" => <PrintBadge is_printed={row.is_printed}/>
        else => "{@table.cell_text(row, field)}"
      }
    }
  </DataTable>
}
