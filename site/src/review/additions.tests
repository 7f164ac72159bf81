import ../helpers { day, today }
import ./readiness { Review }
import ./undoing { find_undoing }

expect place_to_add(Letter("Hi,\nPlease pay. It is late.\n\nSorry!\nMina", today)) == 2
expect suggested_due_date([Letter("Pay by 12 January.", today)], today) == day("2027-01-12")
expect suggested_due_date([Letter("Pay by 7 January.", today)], today) == day("2027-01-15")

test "the additions make a letter ready, however far the deadline has moved" {
  earlier = [Letter("Pay by {each("3 March 2025", "10 January", "20 January")}.", today)]
  text = "{plain_request} {due_date_sentence(day("2027-01-15"))}"
  undoing = find_undoing(Letter(text, today), earlier) else panic("the deadline has moved")
  review = Review(Letter("{text} {acknowledgment(undoing) else ""}", today), earlier)
  expect review.is_ready() and review.due == :definite(day("2027-01-15"))
}
