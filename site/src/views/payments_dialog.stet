// Where the open invoice's payments are recorded and removed.
import time { Date }
import widgets/dialog
import ../desk
import ../ledger/account { Payment }
import ../ledger/money { read_amount }
import ../reading/calendar { day_month_and_year }
import ./refusals { why_refused }

pub view PaymentsDialog(on.close) {
  var amount = ""
  var paid_on: Date? = desk.today
  var problem = ""

  live currency = desk.account.details.currency

  fn record() {
    day = @paid_on else {
      @problem = "Give the day that it was paid."
      return
    }

    refusal = why_refused("payment", @currency, () => {
      desk.pay(Payment { amount: read_amount(@amount, @currency), day })
    })

    if refusal is some(why) { @problem = why } else { (@amount, @problem) = ("", "") }
  }

  fn remove(payment: Payment) {
    desk.remove_payment(payment)
    @problem = ""
  }

  <dialog.AlertDialog aria-label="Payments" on.close={on.close()}>
    <form on.submit={record()} on.input={@problem = ""}>
      <hgroup>
        <h2>"Payments"</h2>
        <p role="status">{desk.account.balance()}</p>
      </hgroup>
      <ul class="list payments" tabindex="-1">
        for position, payment in desk.account.payments key position {
          <PaymentRow payment={payment} on.remove={remove(payment)}/>
        }
      </ul>
      <div class="pair">
        <label>
          "Amount in {@currency.sign}"
          <input inputmode="decimal" autocomplete="off" autofocus value={edit @amount}/>
        </label>
        <label>"Paid on" <input type="date" value={edit @paid_on}/></label>
      </div>
      if not @problem.is_empty() { <p class="danger" role="alert">{@problem}</p> }
      <footer>
        <button type="button" on.click={on.close()}>"Close"</button>
        <button class="primary">"Record payment"</button>
      </footer>
    </form>
  </dialog.AlertDialog>
}

view PaymentRow(payment: Payment, on.remove) {
  sum = desk.account.money(payment.amount).text()
  day = day_month_and_year(payment.day)

  <li>
    <div><b>{sum}</b><small>{day}</small></div>
    // The next payment moves up, so a double click would take that too.
    <button
      type="button"
      class="ghost small danger"
      aria-label="Remove {sum} of {day}"
      on.click={if event.click_count < 2 { on.remove() }}
    >
      "Remove"
    </button>
  </li>
}
