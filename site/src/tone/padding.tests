import ../helpers { today }

expect bare("I'm so sorry to bother you!") == ""
expect bare("Sorry to nag, but the invoice is probably late, I think.") == "the invoice is late"

expect bare("I know you're busy, so please pay £850 (INV-7) when you can, thanks! 😊")
  == "please pay £850 (INV-7)"

expect bare("Please pay (if you can) by Friday, if that's ok?") == "Please pay by Friday"
expect bare("Hi Jo, sorry, but could you send 90€?") == "Hi Jo, could you send 90€"
expect bare("Maybe you could pay, ideally by card?") == "Maybe you could pay, by card"

expect bare("If you can sign the form, I will send it.")
  == "If you can sign the form, I will send it"

expect bare("Sorry to chase invoice 12, but it is late.")
  == "I am following up on invoice 12; it is late"

expect bare("It is ridiculous that ACME has STILL not paid!!") == "ACME has still not paid"
expect bare("PAY INV-7 BY FRIDAY OR ELSE") == "pay INV-7 by Friday"
expect bare("Please pay by Friday, but there's no need to hurry.") == "Please pay by Friday"
expect bare("Please pay, but don't feel you need to rush.") == "Please pay"

fn unhedged(text: Str) -> Text { bare(without_conditions(Sentence.alone(text, today))) }

test unhedged {
  "Hi Tom, if that works please pay."                    => "Hi Tom, please pay"
  "Could you, if that's possible, pay?"                  => "Could you pay"
  "Please pay, if you can manage it, by Friday."         => "Please pay by Friday"
  "Please pay, if it suits, or I will sue."              => "Please pay, or I will sue"
  "Please pay, but if that's hard, we can wait."         => "Please pay"
  "Please pay, but only if you can afford it."           => "Please pay"
  "I'm not sure if you saw it, but please pay."          => "please pay"
  "Please pay, if possible by card."                     => "Please pay, by card"
  "Please pay, as it is overdue, if that's possible."    => "Please pay, as it is overdue"
  "Please pay if that works, and I will send the files." => "Please pay, and I will send the files"
  "It is hard, but please pay £850 if that works."       => "It is hard, but please pay £850"
  "Please pay, unless £850 is too much."                 => "Please pay, unless £850 is too much"
  "Please pay, but if that's hard, call or I will sue."  => "Please pay, but if that's hard, call or I will sue"
}
