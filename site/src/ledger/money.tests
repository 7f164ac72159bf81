test "a last mark before one or two digits begins the pence, and any other groups thousands" {
  figures = ["850", "850.00", "850,5", "1,200.50", "1.200,50", "1.200", "1,20,000", "0.20"]
  expect figures.map(figure => read_figure(figure)?.units else 0)
    == [85000, 85000, 85050, 120050, 120050, 120000, 12000000, 20]
}

expect read_figure(each("", "850k", "800-850", "8..5", "850.", "9".repeat(30))) is none

expect Money { currency: :euros, sum: 1200.5 }.text() == "€1,200.50"
expect Money { currency: :pounds, sum: 450 }.text() == "£450"
expect Money { currency: :dollars, sum: 0.05 }.text() == "$0.05"

test "an amount that the page writes reads back, in a letter and in its field" (amount: Amount) {
  expect read_figure(figure_of(amount)) == amount
  currency = each(Currency.pounds, :dollars, :euros)
  expect read_amount(Money { currency, sum: amount }.text(), currency) == amount
}

expect read_amount(each("1200.5", " £ 1,200.50 ", "1.200,50", "1200,50"), :pounds) == 1200.5
expect read_amount(each(".01", "0.01"), :pounds) == 0.01
expect read_amount(each("999,999,999.99", "999.999.999,99"), :pounds) == 999_999_999.99

test "a field refuses anything but a sum above zero and under a billion, to the penny" {
  (typed, why) = each(
    ("0", BadAmount.too_small),
    ("0.00", :too_small),
    ("-5", :too_small),
    ("1000000000", :too_large),
    ("99999999999999999999999", :too_large),
    ("0.005", :too_precise),
    ("100.005", :too_precise),
    ("1,200.505", :too_precise),
    ("0,005", :unreadable),
    ("1,2,3", :unreadable),
    ("1e3", :unreadable),
    ("$850", :unreadable),
    ("", :unreadable),
  )
  _ = read_amount(typed, :pounds) catch problem {
    expect problem == why
    return
  }

  panic("it was taken")
}
