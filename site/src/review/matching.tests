import ../helpers { first_of_march, pick, toms, toms_letter }
import ../ledger/account { Details, Payment }
import ../ledger/money { Amount, Sum, figure_of }

fn matching(text: Str, account: Account) -> Matching {
  Matching(Letter(text, first_of_march), account)
}

test "the right figures match, however they're written" {
  text = toms_letter.replace("£850", each("£850", "£850.00", "850 GBP", "850 pounds"))
  expect matching(text.replace("1042", each("1042", "#1042")), toms()).is_met()
}

test "any other amount in a request is wrong, even if the right one is elsewhere" {
  amount = each("£580", "$850", "eight hundred and fifty pounds", "£8500", "£85.0", "850")
  text = "{each("", "Invoice 1042 for £850 is overdue. ")}{toms_letter.replace("£850", amount)}"
  expect matching(text, toms()).amount is :wrong(_, written) and written == [amount]
}

test "any other number in a request is wrong, even if the right one is elsewhere" {
  number = each("1024", "10420", "104")
  text = "{toms_letter.replace("1042", number)}{each("", " Invoice 1042 is attached.")}"
  expect matching(text, toms()).number == :wrong(0, [number])
}

test "other figures can stand outside a request, or beside the right one" {
  expect matching("Thanks for paying invoice 1040. {toms_letter}", toms()).is_met()
  text = each(
    "Thanks for the £400. Please pay the remaining £450 of invoice 1042 by 15 March.",
    "Please pay £450 for invoice 1042 by 15 March. If it isn't paid by then, I will add a £40 late fee.",
    "Please pay the last £450 of the £850 for invoices 1040 and 1042 by 15 March.",
  )
  expect matching(text, toms(paid: 400)).is_met()
    and not matching(toms_letter, toms(paid: 400)).is_met()
}

test "a request keeps a figure that a line break cuts off" {
  rest = each("\n£580", " this:\n\n£580", " invoice\n1024", " £850 for\n#1024")
  expect not matching("Invoice 1042 is for £850.\nPlease pay{rest}", toms()).is_met()
  expect matching("Invoice 1042: please pay 850\nGBP", toms()).is_met()
  expect matching("Please pay £850 for invoice 1042\n120 High Street", toms()).is_met()
}

expect matching("Thanks for the £400. Please pay.", toms(paid: 400))
  == Matching { is_paid: false, amount: :missing(["£400"]), number: :missing([]) }

expect not matching("Please pay £0 for invoice 1042.", toms(paid: 850)).is_met()

test "what's blank isn't checked" {
  expect matching("Please pay $5 for invoice 9.", Account()).is_met()
  expect matching("Please pay $5 for invoice 1042.", Account(Details { number: "1042" })).is_met()
  expect matching("Please pay £850 for invoice 9.", Account(Details { total: 850 })).is_met()
}

test "a request matches just when it has what's owed, to the penny" (
  total: Amount,
  choices: [u8; 2],
) {
  slip = [0, 1, 10, 100, total.units * 9][choices[0] % 5]
  figure = figure_of(Sum.units(total.units + slip))
  swapped = figure.replace(",", "_").replace(".", ",").replace("_", ".")
  written = pick(["€{figure}", "€{swapped}", "{figure.replace(",", "")} euros"], choices[1])
  account = Account(Details { currency: :euros, total })
  expect matching("Please pay {written} by 15 March.", account).is_met() == (slip == 0)
}

const scraps: List<Text> = [
  "Please pay", "invoice", "invoices", "#", "no.", "£", "850", "1042", "1", "GBP", "CAD", "pounds",
  "B", "é7", "hundred", "and", ",", ".", "\n", "March", "-", "%",
]

test "any jumble of figures can be checked, against any number" (
  choices: List<u8>,
  number: Text,
  is_spaced: Bool,
) {
  words = choices[..min(choices.size, 16)].map(choice => pick(scraps, choice))
  text = "{words.join(if is_spaced { " " } else { "" })} {number}"
  found = matching(text, Account(Details { number, total: 77 }))
  expect not found.is_met() or text.contains("77")
}

const fees: List<Text> = [
  "a FEE late fee",
  "FEE late charges",
  "a FEE late payment penalty",
  "a FEE late-payment fee",
  "FEE interest",
  "FEE statutory interest",
  "FEE of interest",
  "a late fee of FEE",
  "a late payment charge of FEE",
  "interest of FEE",
  "an interest charge of FEE",
  "8% interest of FEE",
  "a FEE late fee and interest of £1.50",
]

const warnings: List<Text> = [
  "Please pay ASKED by 15 March, or I will add FEE.",
  "Please pay ASKED by 15 March to avoid FEE.",
  "Could you pay ASKED by 15 March, and I won't add FEE?",
  "To avoid FEE, please pay ASKED",
  "To avoid FEE, pay\nASKED",
  "Pay ASKED or I will add\nFEE.",
  "Please pay ASKED. If it isn't paid by 15 March, I will add FEE.",
]

test "whatever a fee is, and wherever it stands, a request is judged by what else it asks for" (
  drawn: Amount,
  choices: [u8; 2],
) {
  figure = figure_of(drawn)
  fee = pick(["£{figure}", "{figure} pounds", "${figure}", "£850", "forty pounds"], choices[0])
  warning = pick(fees, choices[1]).replace("FEE", fee)
  for frame in warnings {
    for (sum, is_right) in [("it", true), ("£850", true), ("£580", false)] {
      request = frame.replace("FEE", warning).replace("ASKED", sum)
      found = matching("Invoice 1042 for £850 is overdue. {request}", toms())
      expect (request, found.amount) == (request, if is_right { :fine } else { :wrong(1, [sum]) })
    }
  }
}

test "an amount that only stands near a fee isn't the fee's own" {
  request = each(
    "Please pay the £580 fee.",
    "Please pay the fee of £580.",
    "Please pay the late payment of £580.",
    "Please pay £580, late fees included.",
    "Please pay £580 plus interest.",
    "Please pay the interest on £580.",
    "Please pay £580\nLate fees apply.",
  )
  expect matching("Invoice 1042 is for £850. {request}", toms()).amount == :wrong(1, ["£580"])
}

// £250 and then £150 have been paid.
fn twice_paid() -> Account {
  var account = toms(paid: 250)
  account.pay(Payment { amount: 150, day: first_of_march }, first_of_march)
  account
}

// Each sentence, and the amounts in pounds that it may give. It's none if any will do.
const statements: List<(Text, List<Int>?)> = [
  ("You owe me SUM.", [450]),
  ("Acme owes SUM on invoice 1042.", [450]),
  ("I am OWED SUM.", [450]),
  ("There is SUM owing, and overdue.", [450]),
  ("SUM is outstanding on invoices 1042 and 1050.", [450]),
  ("Balance: SUM", [450]),
  ("The amount due is SUM.", [450]),
  ("Payment of SUM is due today.", [450]),
  ("I need to be paid SUM by Friday.", [450]),
  ("Please confirm that you owe SUM.", [450]),
  ("You owe SUM, but I won't add a late fee.", [450]),
  ("You owe SUM plus £12.50 interest.", [450]),
  ("Invoice #1042 is for SUM.", [450, 850, 250, 150, 400]),
  ("The SUM is overdue.", [450, 850, 250, 150, 400]),
  ("SUM is unpaid, though it was due by 22 February.", [450, 850, 250, 150, 400]),
  ("Invoice 1042 for SUM is due by 28 February.", [450, 850, 250, 150, 400]),
  ("You owe SUM on invoice 1050.", none),
  ("If the SUM balance isn't paid by 15 March, I will pause work.", none),
  ("Payment of SUM is due by 28 February.", none),
  ("The covers were SUM each.", none),
]

test "a sentence is wrong just when its amount isn't one that its words allow" (
  drawn: u16,
  choice: u8,
  is_given: Bool,
) {
  (statement, allowed) = statements[choice % statements.size]
  request = if is_given { "Please pay £450 for invoice 1042." } else { "Please pay." }
  for pounds in [450, 850, 250, 150, 400, Int(drawn)] {
    for sum in ["£{pounds}", "{pounds} GBP", "€{pounds}"] {
      text = "{request} {statement.replace("SUM", sum)}"
      is_right = allowed is none or (not sum.starts_with("€") and (allowed else []).has(pounds))
      expect (text, matching(text, twice_paid()).amount is :wrong(1, _)) == (text, not is_right)
    }
  }
}

test "no number counts as another invoice's while this one's is blank" {
  account = Account(Details { total: 850 })
  expect matching("You owe £300 on invoice 1050. {toms_letter}", account).amount
    == :wrong(0, ["£300"])
  expect matching("Invoice 1050 is for £300. {toms_letter}", account).is_met()
}

expect matching("You owe £5 on invoice 1042.", Account(Details { number: "1042" })).is_met()
expect matching("{toms_letter} Please confirm the interest of £9 on invoice 1042.", toms()).is_met()

test "thanks for a payment towards the balance has to give what's owed too" {
  thanks = "Thanks for the £400 towards the balance"
  request = "Please pay £450 for invoice 1042."
  expect matching("{thanks}. {request}", toms(paid: 400)).amount == :wrong(0, ["£400"])
  expect matching("{thanks}, which leaves £450. {request}", toms(paid: 400)).is_met()
}
