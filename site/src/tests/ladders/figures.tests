// Every rung keeps her amounts, dates and invoice numbers.
import ../../helpers { blank_key, pick, today }
import ../../reading/calendar { in_full }
import ../../tone/draft { Draft }
import ./rungs { rung_texts }

const currency_signs = ["$", "¢", "£", "֏", "৳", "฿", "₡", "₪", "₫", "€", "₴", "₺", "₽", "₿", "＄"]

// This looks for the figures as plain text, so it doesn't rely on the page's own reader of facts.
test "every rung of a padded request has its figures as they were written" (
  choices: [u8; 6],
  number: u16,
) {
  opening = pick(
    [
      "Sorry to nag, but could you",
      "I was wondering if you could maybe",
      "This is ridiculous, you must",
      "If possible, please",
    ],
    choices[0],
  )
  amount = pick(
    ["£{number}", "${number},000.50", "{number} EUR", "{number} zł", "ninety quid"],
    choices[1],
  )
  invoice = pick(["#{number}", "INV-{number}", "no. {number}/B", "(ref. NOW-{number})"], choices[2])
  date = pick(["15 January", "Friday, Jan. 15th, 2027", "03/04/2027", "the end of May"], choices[3])
  threat = pick(["", ", or I will add a late fee"], choices[4])
  ending = pick([".", "!!", ", if that's ok?", " (sorry).", ""], choices[5])
  found = rung_texts("{opening} pay {amount} for invoice {invoice} by {date}{threat}{ending}")
  expect found.size >= 6
  expect found.all(rung => rung.contains("pay {amount} for invoice {invoice} by {date}{threat}"))
}

test "no rung takes a currency or a sign off an amount, or changes a code's capitals" {
  (text, fact) = each(
    ("Please pay 850₽.", "850₽"),
    ("A$850 is overdue.", "A$850"),
    ("-£50 is the balance.", "-£50"),
    ("Please pay a bit over £850.", "a bit over £850"),
    ("PAY 850 ZAR NOW", "850 ZAR"),
    ("PAY INVOICE 1042 B NOW", "1042 B"),
  )
  expect rung_texts(text).size > 1 and rung_texts(text).all(rung => rung.contains(fact))
}

// The figure stands where padding is trimmed and capitals change: first, last or in a shout.
test "a figure is on every rung as she wrote it, wherever it stands" (
  choices: [u8; 4],
  number: u16,
) {
  sign = currency_signs[choices[0] % currency_signs.size]
  code = pick(["A", "R", "HK", "ZAR", "PLN", "XQ"], choices[1])
  figure = pick(
    [
      "{number}{sign}",
      "{number} {sign}",
      "{sign}{number}+",
      "-{sign}{number}",
      "{code}{sign}{number}",
      "{number} {code}",
      "[{number}]",
      "{number}-{code}",
    ],
    choices[2],
  )
  text = pick(
    [
      "Please pay {figure}.",
      "Sorry, but could you pay {figure}, if that's ok?",
      "{figure} is still overdue.",
      "I think {figure} is still overdue.",
      "PAY {figure} NOW!",
    ],
    choices[3],
  )
  expect rung_texts(text).size >= 4 and rung_texts(text).all(rung => rung.contains(figure))
}

test "a fact that has no digits isn't swept away with the apology around it" {
  fact = each(
    "the eight hundred",
    "eighty-five pounds",
    "invoice ABC",
    "#spring",
    "the twenty-first",
    "yesterday",
    "Christmas",
  )
  text = "Sorry to bother you about {fact}{each(".", ", but could you pay?")}"
  expect rung_texts(text).all(rung => rung.contains(fact)) and not Draft(text).can_cut(0, blank_key)
}

test "an apology doesn't take the month of her invoice with it" {
  text = "Sorry to bother you about the May invoice, but could you pay?"
  expect rung_texts(text).all(rung => rung.contains("May"))
}

test "no month or weekday is lost, however it's joined to the words around it" (
  days: u16,
  choices: [u8; 2],
) {
  day = today.plus_days(days) else return
  [weekday, _, month, _] = in_full(day).words().list() else panic("a full date has four words")
  name = pick([weekday, month], choices[0])
  fact = pick(
    [
      "the {name} invoice",
      "my {name} bill",
      "{name}'s invoice",
      "{name}’s work",
      "mid-{name}",
      "early {name}",
      "the work for {name}",
      "April/{name}",
      "last month's invoice",
      "yesterday's invoice",
      "the weekend",
      "invoice one",
    ],
    choices[1],
  )
  for text in ["Sorry to nag about {fact}.", "Sorry to nag about {fact}, but could you pay?"] {
    expect rung_texts(text).all(rung => rung.contains(fact))
      and not Draft(text).can_cut(0, blank_key)
  }
}

test "every rung keeps the end of a month as she wrote it" {
  found = rung_texts("Please pay by the end of March.")
  expect found.size == 6 and found.all(rung => rung.contains("by the end of March"))
}
