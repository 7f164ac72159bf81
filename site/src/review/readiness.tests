import ../helpers { day, today }

fn review(text: Str) -> Review { Review(Letter(text, today), []) }

expect review("Please pay by 15 January.").is_ready()
expect review("Sorry! Could you pay? It is due on 8 January.").is_ready()
expect not review("").is_ready()
expect not review("Pay by 15 January. This is ridiculous.").is_ready()

expect not Review(Letter("Pay by 15 January.", today), [Letter("Pay by 9 January.", today)])
  .is_ready()

expect review("Payment is due by 15 January. Please reply.").request == :missing
expect review("Hello. Any chance you could pay?").request == :indirect(1)

expect review("Please pay soon.").due == :missing
expect review("Please pay. It was due on 15 January.").due == :missing
expect review("Please pay by 15 January.").due == :definite(day("2027-01-15"))
expect review("Please pay by Friday.").due == :flawed(0, :doubtful(:relative))
expect review("Please pay by 03/02/2027.").due == :flawed(0, :doubtful(:ambiguous))
expect review("Please pay by Monday 15 January.").due == :flawed(0, :doubtful(:wrong_weekday))
expect review("Please pay by 30 February.").due == :flawed(0, :doubtful(:impossible))
expect review("Please pay by 7 January.").due == :flawed(0, :past)
expect review("Please pay. Ideally it would be paid by 15 January.").due == :flawed(1, :hedged)
expect review("Please pay by 15 January. No rush!").due == :flawed(1, :waived)
