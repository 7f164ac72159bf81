// The whole book. It's in a dialog, so that however long it gets, the letter stays where it is.
import fields
import extra/data_table
import widgets/dialog
import ../desk
import ../ledger/listing { Line, State }
import ../reading/calendar { day_and_month, day_month_and_year }

data Row { id: Int, client: Text, number: Text, owed: Text, state: Text, is_urgent: Bool }
Row is fields.Fields

const blank = "—"

// A cell that doesn't wrap is cut short. The widths keep any amount or state on one line.
const columns = [
  data_table.column("client", "Client", sortable: false, cell_class: "wrap"),
  data_table.column("number", "Number", sortable: false, cell_class: "wrap"),
  data_table.column("owed", "Owed", sortable: false, width: 150, numeric: true, cell_class: "wrap"),
  data_table.column("state", "State", sortable: false, width: 270, cell_class: "wrap"),
]

fn row_of(line: Line) -> Row {
  account = desk.invoices[line.id].account
  Row {
    id: line.id,
    client: if account.details.client.is_blank() { "No client" } else { account.details.client },
    number: if account.details.has_number() { account.details.number } else { blank },
    owed: account.owed()?.text() else blank,
    state: label_of(line.state),
    is_urgent: line.state is :chase_now(_),
  }
}

fn label_of(state: State) -> Text {
  match state {
    :chase_now(_) => "Chase now"
    :waiting(due) if due.year == desk.today.year => "Waiting until {day_and_month(due)}"
    :waiting(due) => "Waiting until {day_month_and_year(due)}"
    :paid => "Paid"
  }
}

pub view InvoiceList(on.pick: Int, on.close) {
  live rows = desk.lines.map(line => row_of(line))
  live table = data_table.table(@rows, row => "{row.id}", columns, is_paged: false)

  <dialog.Dialog class="invoice-list" aria-label="Your invoices" on.close={on.close()}>
    <h2>"Your invoices"</h2>
    <data_table.Table table={@table} label="Invoices" style.max-height="60dvh">
      view cell(row, field) {
        match field {
          "client" => {
            <button
              class="plain row-link"
              aria-current={row.id == desk.open_id}
              on.click={on.pick(row.id)}
            >
              {row.client}
            </button>
          }
          "state" => <span class.urgent={row.is_urgent}>{row.state}</span>
          else => "{@table.cell_text(row, field)}"
        }
      }
    </data_table.Table>
    <footer><button on.click={on.close()}>"Close"</button></footer>
  </dialog.Dialog>
}
