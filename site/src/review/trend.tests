import ../helpers { today }

expect trend_between(50, 46) == :backs_down
expect trend_between(50, 53) == :holds
expect trend_between(50, 54) == :steps_up
expect trend_between(20, 60) == :steps_up
expect trend_between(30, 65) == :lurches
expect trend_between(80, 90) == :lurches
expect trend_between(95, 60) == :calms_down
expect trend_between(95, 20) == :backs_down

test "a reminder with nothing to compare is passed over" {
  earlier = ["You must pay.", "Could you pay? Please pay.", "Sorry!", "Hello."].map(
    text => Letter(text, today)
  )
  expect letter_benchmark(earlier) == Benchmark { reminder: 3, firmness: 22 }
  expect sentence_benchmark(earlier, :request) == Benchmark { reminder: 2, firmness: 60 }
  expect sentence_benchmark(earlier, :consequence) is none
}
