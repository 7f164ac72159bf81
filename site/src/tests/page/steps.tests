// What the page's tests share. In all of them, today is Monday 1 March 2027.
import test_tabs { BrowserTab, css, open_blank_tab, open_tab }

pub const selected = css(".sentence[aria-pressed=true] .words")
pub const stamp = css(".stamp")
pub const unmet = css(".check:not(.met) h3")
pub const due_check = css(".check:nth-child(2) p")
pub const invoice_check = css(".check:nth-child(5) p")
pub const heading = css(".invoice-bar h2")
pub const balance = css(".invoice-bar hgroup p")
pub const refusal = css("form > .danger[role=alert]")

// The example's request, as Mina wrote it.
pub const own_request =
  "I was just wondering if you could maybe pay the £850 by 15 March, if that’s okay?"

pub fn empty_desk() -> BrowserTab {
  tab = open_tab("/")
  tab.click("Start my own")
  tab
}

pub fn toms_invoice() -> BrowserTab {
  tab = empty_desk()
  give_details(tab, "Tom", "1042", "850")
  tab
}

// Tom's invoice, with one reminder.
pub fn reminded(sent: Str, text: Str) -> BrowserTab {
  tab = toms_invoice()
  paste_reminder(tab, sent, text)
  tab
}

pub fn open_with_saved(text: Str) -> BrowserTab {
  tab = open_blank_tab()
  tab.store(:local, "chase", text)
  tab.visit("/")
  tab
}

pub fn write(tab: BrowserTab, text: Str) {
  tab.click("Write")
  tab.type("Draft", text)
  tab.click("Tune")
}

pub fn paste_reminder(tab: BrowserTab, sent: Str, text: Str) {
  tab.click("Paste a reminder")
  tab.type("What you wrote", text)
  tab.type("Sent on", sent)
  tab.click("Save reminder")
}

pub fn give_details(tab: BrowserTab, client: Str, number: Str, total: Str, currency: Str = "£") {
  tab.click("Details")
  tab.type("Client", client)
  tab.type("Invoice number", number)
  tab.type("Currency", currency)
  tab.type("Total", total)
  tab.click("Save details")
}

// Returns why it was refused, if it was.
pub fn record_payment(tab: BrowserTab, amount: Str, day: Str = "2027-03-01") -> Text? {
  tab.click("Payments")
  tab.type(css("dialog [inputmode=decimal]"), amount)
  tab.type("Paid on", day)
  tab.click("Record payment")
  why = tab.texts(refusal).first()
  tab.click("Close")
  why
}

pub fn switch_to(tab: BrowserTab, client: Str) {
  tab.click("Invoices")
  tab.click(client)
}

pub fn copied_letter(tab: BrowserTab) -> Text {
  tab.click("Copy letter")
  tab.copied() else panic("nothing was copied")
}

// The rows of the list of invoices.
pub fn listed(tab: BrowserTab) -> List<Text> {
  tab.click("Invoices")
  cells = tab.texts(css(".invoice-list td"))
  tab.click("Close")
  cells.chunks(4).map(row => row.join(" | "))
}
