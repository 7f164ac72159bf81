// Says which invoice is open, and leads to the others.
import icons { Icon }
import widgets/dialog
import ../desk
import ../tuning
import ./details_dialog { DetailsDialog }
import ./invoice_list { InvoiceList }
import ./payments_dialog { PaymentsDialog }

type Showing = nothing | details | payments | list

fn add_invoice() {
  desk.add_invoice()
  tuning.start_new_letter()
}

action delete_invoice() {
  skip if running

  // Another invoice may be open by the time that she answers.
  id = desk.open_id
  if await dialog.confirm(
    "Delete this invoice?",
    "{desk.account.details.title()} will go for good, with its draft, reminders and payments.",
    accept: "Delete",
    is_destructive: true,
  ) {
    desk.delete_invoice(id)
    tuning.start_on_invoice()
  }
}

pub view InvoiceBar() {
  var showing = Showing.nothing

  live to_chase = desk.lines.count(line => line.state is :chase_now(_))

  // A dialog is about one invoice, so it goes if another tab deletes that.
  task close_dialog {
    restart on desk.open_id

    @showing = :nothing
  }

  fn switch_to(id: Int) {
    @showing = :nothing
    desk.open(id)
    tuning.start_on_invoice()
  }

  <section class="invoice-bar" aria-label="Open invoice">
    <hgroup>
      <h2>{desk.account.details.title()}</h2>
      <p>{desk.account.balance()}</p>
    </hgroup>
    <div class="buttons">
      <button class="small" on.click={@showing = :details}>"Details"</button>
      if desk.account.details.total is not none {
        <button class="small" on.click={@showing = :payments}>"Payments"</button>
      }
      <button
        class="ghost icon"
        aria-label="Delete this invoice"
        data-tip="Delete this invoice"
        on.click={delete_invoice()}
      >
        <Icon name={icons.trash_2}/>
      </button>
    </div>
    <div class="buttons book">
      <small class="muted">"{@to_chase} to chase now"</small>
      <button class="small" on.click={@showing = :list}>
        <Icon name={icons.list}/>"Invoices"
      </button>
      <button class="small" on.click={if event.click_count < 2 { add_invoice() }}>
        <Icon name={icons.plus}/>"New invoice"
      </button>
    </div>
  </section>
  match @showing {
    :nothing => {}
    :list => <InvoiceList on.pick={switch_to(value)} on.close={@showing = :nothing}/>
    :details => <DetailsDialog on.close={@showing = :nothing}/>
    :payments => <PaymentsDialog on.close={@showing = :nothing}/>
  }
}
