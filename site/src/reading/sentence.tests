import ../helpers { today }

fn measure(text: Str) -> Text {
  sentence = Sentence.alone(text, today)
  firmness = sentence.firmness else return "unscored"
  "{firmness} {sentence.kinds.map(kind => kind.name).join(" ")}"
}

expect measure("Hi Jo,") == "unscored"
expect measure("Thanks!!") == "unscored"
expect measure("I'm so sorry to bother you.") == "16 apology"
expect measure("No rush!") == "20 hedge"
expect measure("Sorry, but could you maybe pay?") == "35 request apology hedge"
expect measure("Please reply.") == "48 request"
expect measure("The invoice is overdue.") == "50 statement"
expect measure("Please pay by 15 January.") == "60 request deadline"
expect measure("Payment must be made no later than Friday.") == "82 deadline"
expect measure("I may need to add a late fee.") == "57 consequence"
expect measure("The invoice is overdue!!") == "93 outburst statement"

expect Sentence.alone("Sorry, but please pay.", today).is_direct_request()
expect not Sentence.alone("Please pay if you can.", today).is_direct_request()
expect not Sentence.alone("Please reply.", today).is_direct_request()
expect not Sentence.alone("Any chance you could pay?", today).is_direct_request()

// Its main kind comes first, so it's measured against earlier statements and not against "No rush".
expect measure("I think it is overdue.") == "45 statement hedge"
