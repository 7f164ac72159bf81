import ../helpers { first_of_march, pick }

test "a number can't be another invoice's, though it can be blank or stay its own" {
  var book = Book(Invoice {})
  (second, third) = (book.add(), book.add())
  book.set_details(1, Details { number: "A7" })
  book.set_details(1, Details { number: "a7", client: "Al" })
  before = copy book
  expect book.set_details(second, Details { number: "#A7" }) fails BookRefusal.number_taken
  expect book == before
  for id in [second, third] { book.set_details(id, Details { number: "#" }) }
  book.remove(1)
  book.set_details(second, Details { number: "#A7" })
}

test "a blank invoice follows the last, and nothing can be saved to one that's gone" {
  var book = Book(Invoice {})
  book.remove(1)
  book.set_chase(1, Chase { is_example: true })
  expect book.set_details(1, Details {}) fails BookRefusal.deleted
  expect book.invoices.keys() == [2] and book.invoices[2] == Invoice {}
}

test "the example is replaced only while nothing of hers is in it" {
  example = Invoice { chase: Chase { is_example: true }, account: Account(Details { total: 850 }) }
  var book = Book(example)
  touch = each("nothing", "letter", "details", "payment")
  match touch {
    "letter" => book.set_chase(1, Chase {})
    "details" => book.set_details(1, Details { client: "Jo" })
    "payment" => book.pay(1, Payment { amount: 1, day: first_of_march }, first_of_march)
    else => {}
  }

  expect book.replace_example(1) == 2 and book.invoices.has(1) == (touch != "nothing")
}

test "any run of changes touches one invoice at a time, and can be saved and read back" (
  steps: List<[u8; 3]>,
) {
  var book = Book(Invoice {})
  for step in steps[..min(steps.size, 30)] {
    before = copy book
    id = book.invoices.key_at(step[1] % book.invoices.size)
    payment = Payment { amount: if step[2] % 2 == 0 { 0.1 } else { 400 }, day: first_of_march }
    number = pick(["", "A7", "#a7", "12"], step[2])
    match step[0] % 6 {
      0 => _ = book.add()
      1 => book.remove(id)
      2 => book.set_details(id, Details { number, total: 400.1 }) catch _ { expect book == before }
      3 => book.pay(id, payment, first_of_march) catch _ { expect book == before }
      4 => book.remove_payment(id, payment)
      else => book.set_chase(id, Chase { is_example: true })
    }

    expect before.invoices.all((other, was) => other == id or book.invoices.get(other) == was)
  }

  expect json.decode_saved<Book>(json.encode(book)) == book
}
