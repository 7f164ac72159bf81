// The fifth check, that the letter matches its invoice.
import test_tabs { css }
import ../../helpers { toms_letter }
import ./steps {
  balance, copied_letter, empty_desk, give_details, invoice_check, listed, record_payment, selected,
  stamp, toms_invoice, unmet, write,
}

with test_tabs

test "the check shows the right figure beside a wrong one, which she corrects herself" {
  tab = toms_invoice()
  write(tab, toms_letter)
  expect tab.texts(stamp) == ["Ready to send"] and tab.is_visible("Matches the invoice")
  write(tab, toms_letter.replace("1042", "1024"))
  expect tab.texts(invoice_check)
    == ["£850 is owed. Your request says 1024, but this is invoice 1042."]
  write(tab, "Invoice 1042 for £850 is overdue. Please pay £580 by 15 March.")
  expect tab.texts(invoice_check)
    == ["Your request says £580, but £850 is owed. This is invoice 1042."]
  expect tab.texts(stamp) == ["Not ready"] and not tab.is_visible("Add what’s missing")
  tab.click("Correct the request")
  expect tab.is_focused("Draft")
}

test "a payment holds the same letter back, until it's removed" {
  tab = toms_invoice()
  write(tab, toms_letter)
  expect record_payment(tab, "400") is none and tab.texts(balance) == ["£450 owed of £850"]
  expect tab.texts(selected) == [toms_letter] and tab.texts(css(".postmark b")) == ["60"]
  expect tab.texts(stamp) == ["Not ready"]
  tab.click("Payments")
  tab.click("Remove £400 of 1 March 2027")
  tab.click("Close")
  expect tab.texts(stamp) == ["Ready to send"]
}

test "no letter about a paid invoice is ready" {
  tab = empty_desk()
  give_details(tab, "", "A7", "100.30")
  for amount in ["100.10", "0.20"] { expect record_payment(tab, amount) is none }
  write(tab, "Please pay invoice A7 by 15 March.")
  expect tab.texts(stamp) == ["Not ready"] and listed(tab) == ["No client | A7 | £0 | Paid"]
  expect tab.texts(invoice_check) == ["This invoice is paid, so there’s nothing to chase."]
  expect tab.count(css(".check button")) == 0
}

test "she corrects what she says is still owed, and no press adds a second figure" {
  tab = toms_invoice()
  expect record_payment(tab, "400") is none
  text = "You still owe £850 on invoice 1042. Please pay by 15 March."
  write(tab, text)
  expect tab.texts(stamp) == ["Not ready"] and not tab.is_visible("Add what’s missing")
  expect tab.texts(invoice_check)
    == ["Your letter says £850, but £450 is owed. This is invoice 1042."]
  tab.click("Correct the figure")
  expect tab.is_focused("Draft")
  write(tab, text.replace("£850", "£450"))
  expect tab.texts(stamp) == ["Ready to send"]
}

test "a slip in an amount or a number gets no press, but thanks for a payment still does" {
  set_time_limit(120s)
  tab = toms_invoice()
  for (slip, shown) in [
    ("1042 for £580", "Your letter says £580, but £850 is owed. This is invoice 1042."),
    ("1024 for £850", "£850 is owed. The letter gives only 1024, but this is invoice 1042."),
  ] {
    write(tab, "Invoice {slip} is overdue. Please pay by 15 March.")
    expect tab.texts(stamp) == ["Not ready"] and not tab.is_visible("Add what’s missing")
    expect tab.texts(invoice_check) == [shown]
  }

  expect record_payment(tab, "400") is none
  write(tab, "Thanks for the £400. Please pay by 15 March.")
  tab.click("Add what’s missing")
  expect tab.texts(stamp) == ["Ready to send"]
}

test "one press adds the figures that are missing, and blank details need none" {
  tab = toms_invoice()
  expect record_payment(tab, "400") is none
  write(tab, "Please pay by 15 March.")
  expect tab.texts(unmet) == ["Doesn’t match the invoice"]
  tab.click("Add what’s missing")
  expect copied_letter(tab)
    == "Please pay by 15 March. The amount outstanding on invoice 1042 is £450."
  expect tab.texts(stamp) == ["Ready to send"] and tab.texts(css(".postmark b")) == ["60"]
  tab.click("New invoice")
  write(tab, "Please pay by 15 March.")
  expect tab.texts(stamp) == ["Ready to send"]
}

test "once the added figures are out of date, she corrects them, and isn't offered a second set" {
  tab = toms_invoice()
  write(tab, "Please pay by 15 March.")
  tab.click("Add what’s missing")
  if each(true, false) {
    expect record_payment(tab, "400") is none
    expect tab.texts(invoice_check)
      == ["Your letter says £850, but £450 is owed. This is invoice 1042."]
  } else {
    give_details(tab, "Tom", "1043", "850")
  }

  expect tab.texts(stamp) == ["Not ready"] and not tab.is_visible("Add what’s missing")
  tab.click("Correct the figure")
  expect tab.is_focused("Draft")
}

test "a late fee in a request leaves a right letter ready, and doesn't hide a wrong amount" {
  set_time_limit(120s)
  tab = toms_invoice()
  for request in [
    "Please pay it by 15 March, or I will add a £40 late fee.",
    "Please pay by 15 March to avoid a late payment charge of £40.",
    "Please settle it by 15 March, otherwise I will add interest of £12.50.",
  ] {
    write(tab, "Invoice 1042 for £850 is overdue. {request}")
    expect tab.texts(stamp) == ["Ready to send"]
  }

  slip = "Please pay £580 by 15 March, or I will add a £40 late fee."
  write(tab, "Invoice 1042 for £850 is overdue. {slip}")
  expect tab.texts(stamp) == ["Not ready"]
  expect tab.texts(invoice_check)
    == ["Your request says £580, but £850 is owed. This is invoice 1042."]
}

test "a letter whose only amount is a late fee is ready once a press adds what's owed" {
  tab = toms_invoice()
  request = "Please pay invoice 1042 by 15 March, or I will add a £40 late fee."
  write(tab, request)
  expect tab.texts(stamp) == ["Not ready"]
  tab.click("Add what’s missing")
  expect copied_letter(tab) == "{request} The amount outstanding on invoice 1042 is £850."
  expect tab.texts(stamp) == ["Ready to send"]
}
