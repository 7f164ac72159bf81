// Where the open invoice's client, number and total are given.
import unicode
import widgets/dialog
import ../desk
import ../ledger/account { Details }
import ../ledger/money { Amount, Currency, figure_of, read_amount }
import ./refusals { why_refused }

pub view DetailsDialog(on.close) {
  var client = desk.account.details.client
  var number = desk.account.details.number
  var currency = desk.account.details.currency
  var total: Text = desk.account.details.total.map(amount => figure_of(amount)) else ""
  var problem = ""

  fn typed_details() -> Details {
    amount: Amount? = if @total.is_blank() { none } else { read_amount(@total, @currency) }
    Details {
      client: unicode.trim(@client),
      number: unicode.trim(@number),
      currency: @currency,
      total: amount,
    }
  }

  fn save() {
    refusal = why_refused("total", @currency, () => desk.set_details(typed_details()))
    if refusal is some(why) { @problem = why } else { on.close() }
  }

  <dialog.AlertDialog aria-label="Invoice details" on.close={on.close()}>
    <form on.submit={save()} on.input={@problem = ""}>
      <h2>"Invoice details"</h2>
      <p class="muted">
        "Each letter is checked against the number and the total, if you give them."
      </p>
      <label>"Client" <input autocomplete="off" value={edit @client}/></label>
      <label>"Invoice number" <input autocomplete="off" value={edit @number}/></label>
      <div class="pair">
        <label>
          "Currency"
          <select aria-label="Currency" value={edit @currency}>
            for choice in Currency.all {
              <option value={choice.name}>{choice.sign}</option>
            }
          </select>
        </label>
        <label>"Total" <input inputmode="decimal" autocomplete="off" value={edit @total}/></label>
      </div>
      if not @problem.is_empty() { <p class="danger" role="alert">{@problem}</p> }
      <footer>
        <button type="button" on.click={on.close()}>"Cancel"</button>
        <button class="primary">"Save details"</button>
      </footer>
    </form>
  </dialog.AlertDialog>
}
