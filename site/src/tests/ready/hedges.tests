// Conditions and "no rush", which take away a request or its due date.
import ../../helpers { first_of_march, pick, review, today }
import ../../reading/letter { Letter }
import ../../reading/sentence { Sentence }

expect review("Please pay. Ideally it would be paid by 15 January.", sent: today).due
  == :flawed(1, :hedged)

expect review("Please pay by 15 January. No rush!", sent: today).due == :flawed(1, :waived)

test "a letter that asks on a condition isn't ready" {
  text = each(
    "Could you pay the £850 by 15 March, if that's possible?",
    "Please pay by 15 March, if that works for you.",
    "Please pay by 15 March if you could.",
    "Please pay by 15 March, unless that's a problem.",
  )
  expect not review(text).is_ready()
  expect Sentence.alone(text, first_of_march).kinds.has(:hedge)
}

test "a condition that doesn't let the client off leaves a letter ready" {
  text = each(
    "If you haven't already, please pay by 15 March.",
    "I'd be grateful if you could pay by 15 March.",
    "Please pay by 15 March, and let me know if you have any questions.",
    "Please pay. Unless it is paid by 15 March, I will add a late fee.",
  )
  expect review(text).is_ready()
}

test "a hedge on the next line still holds a letter back" {
  expect not review("Could you pay the £850 by 15 March,\nif you can?").is_ready()
}

test "a letter gets the same verdict if a line ends at a comma, or inside its deadline" {
  marked = each(
    "Please pay by|15|March,|if that's possible.",
    "Please pay the invoice,|If you can. It is due on|15|March.",
    "If that works for you,|please pay before|Monday|15|March.",
    "Hi Tom,|if possible,|Please pay no later than|March|15.",
    "Hi Tom,|please pay,|ideally by|the|15th|of|March.",
    "Please pay by|15|March,|Or whenever.",
    "Please pay within|14|days.",
    "Please pay by 15 March,|or|29|March.",
    "Payment is due by|Monday,|15|March,|unless that's a problem. Please pay.",
    "Dear Tom,|If you haven't already,|please pay by|15|March.",
  )
  parts = marked.split_text("|")
  whole = review(parts.join(" "))
  for at in 1..parts.size {
    text = "{parts[..at].join(" ")}\n{parts[at..].join(" ")}"
    broken = review(text)
    expect broken.is_ready() == whole.is_ready()
    expect (broken.request is :direct(_)) == (whole.request is :direct(_))
    expect Letter(text, first_of_march).due() == Letter(parts.join(" "), first_of_march).due()
  }
}

test "saying that there's no hurry takes the due date away" {
  aside = each("No big rush!", "There's no need to hurry.")
  expect review("Please pay by 15 March. {aside}").due == :flawed(1, :waived)
}

expect review("Please pay by 15 March. This includes the rush fee.").is_ready()

test "a rush job that's unpaid doesn't mean that there's no rush" {
  unpaid = each("I still haven't been paid for the rush job.", "You haven't paid the rush fees.")
  expect review("{unpaid} Please pay {each("", "the £850 ")}by 15 March.").is_ready()
  expect not review("Please pay by 15 March. I'm not in a rush.").is_ready()
}

test "a rush waives the due date just when it's denied in its own clause" (
  choices: [u8; 3],
  fillers: List<u8>,
) {
  denial = pick(
    ["No", "There's no", "I am not", "I am NOT", "You needn’t", "I don't mean to nag"],
    choices[0],
  )
  words: List<Text> = ["big", "in", "any", "need to", "or", "really", "zzz", "a bit"]
  between = fillers[..min(fillers.size, 8)].map(choice => " {pick(words, choice)}").join("")
  haste = pick(["rush", "hurry", "RUSH", "hurry at all", "rush or hurry"], choices[1])
  stop = pick([",", ";", " —", ".", " but"], choices[2])
  asked = "Please pay by 15 March."
  expect review("{asked} {denial}{between} {haste}.").due == :flawed(1, :waived)
  expect review("{asked} {denial}{between}{stop} {haste}.").due is :definite(_)
  expect review("{asked} {haste}{between} {denial}.").due is :definite(_)
}
