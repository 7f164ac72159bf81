import ../helpers { day, today }

expect state_of(Account(), today, today) == :waiting(today)
expect state_of(Account(), day("2027-01-07"), today) == :chase_now(day("2027-01-07"))
expect in_order([]) == []

test "ties are in the order added, however they come" {
  states: List<State> = [:paid, :waiting(today), :chase_now(none), :chase_now(today)]
  lines = List.filled_by(8, id => Line { id, state: states[id % 4] })
  expect in_order(lines.reversed()).map(line => line.id) == [3, 7, 2, 6, 1, 5, 0, 4]
}
